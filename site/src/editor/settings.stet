// The settings that are for a whole trek.
import ../rules/trek { Pacing }
import ./own_map { OwnMap }
import ./project

pub view Settings() {
  <div class="settings">
    <label>
      "Title"
      <input
        maxlength="48"
        value={project.trek.title}
        on.input={project.change(trek => trek.title = copy value, field: "title")}
      />
    </label>
    <label>
      "Screen time"
      <select value={project.trek.pacing} on.change={project.change(trek => trek.pacing = value)}>
        for pacing in Pacing.all { <option value={pacing.name}>{pacing.label}</option> }
      </select>
    </label>
    <label>
      "Width of the map (km)"
      <input
        inputmode="numeric"
        value={project.trek.map_width}
        on.change={project.change(trek => trek.map_width = value)}
      />
      <small>
        if project.film is some(film) { {film.summary()} } else { "This sets every distance." }
      </small>
    </label>
    <OwnMap/>
  </div>
}
