// The settings that are for a whole trek.
import widgets/toasts
import ../rules/entry { whole_number }
import ../rules/rests
import ../rules/timeline { frames_per_second }
import ../rules/trek { Kilometers, Pacing, width_advice }
import ./own_map { OwnMap }
import ./player { seconds }
import ./project

pub view Settings() {
  <div class="settings">
    <label>
      "Title"
      <input
        maxlength="48"
        value={project.trek.title}
        on.input={project.change(trek => trek.title = copy value, field: "title")}
      />
    </label>
    <label>
      "Screen time"
      <select value={project.trek.pacing} on.change={project.change(trek => trek.pacing = value)}>
        for pacing in Pacing.all { <option value={pacing.name}>{pacing.label}</option> }
      </select>
    </label>
    <RestDays/>
    <label>
      "Width of the map (km)"
      <input
        inputmode="numeric"
        aria-label="Width of the map (km)"
        value="{project.trek.map_width}"
        on.change={set_width(value)}
      />
      <small>
        if project.film is some(film) {
          {film.summary()}
        } else {
          "This sets every drawn distance."
        }
      </small>
    </label>
    <OwnMap/>
  </div>
}

view RestDays() {
  live length = rests.day_length(project.trek)

  <label>
    <input
      type="checkbox"
      checked={project.trek.shows_rest_days == true}
      on.change={project.change(trek => trek.shows_rest_days = if checked { true } else { none })}
      // Anywhere else, Space plays the film.
      on.keydown.space={event.stop_propagation()}
    />
    "Show rest days"
  </label>
  if @length < frames_per_second {
    <p class="alert warning" role="status">
      "Forty seconds can’t hold a second for each rest day, so each gets {seconds(@length)}."
    </p>
  }
}

fn set_width(typed: Str) {
  if whole_number(typed) is some(number) and Kilometers.of(number) is some(width) {
    project.change(trek => trek.map_width = width)
  } else {
    toasts.show(width_advice, kind: :warning)
  }
}
