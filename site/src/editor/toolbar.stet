// The tools above the map.
import icons { Icon }
import ./name_report
import ./project
import ./side_panel

pub view Toolbar() {
  <div class="tools">
    <div class="crowding" role="status">
      if project.film is some(film) and name_report.warning(film) is some(warning) {
        <button class="small" on.click={side_panel.show(:names)}>
          <Icon name={icons.triangle_alert}/>
          {warning}
        </button>
      }
    </div>
  </div>
}
