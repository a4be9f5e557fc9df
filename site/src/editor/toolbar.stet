// The tools above the map.
import icons { Icon }
import ./name_report
import ./project
import ./selection
import ./side_panel
import ./tools

pub view Toolbar() {
  <div class="tools">
    <div class="segmented" role="group" aria-label="Tool">
      <button aria-pressed={tools.tool == :draw} on.click={tools.choose(:draw)}>
        <Icon name={icons.pencil}/>
        "Draw"
      </button>
      <button
        aria-pressed={tools.tool == :adjust}
        disabled={project.film is none}
        on.click={tools.choose(:adjust)}
      >
        <Icon name={icons.mouse_pointer_2}/>
        "Adjust"
      </button>
    </div>
    if tools.tool == :draw { <DrawTools/> } else { <AdjustTools/> }
    <div class="crowding" role="status">
      if project.film is some(film) and name_report.warning(film) is some(warning) {
        <button class="small" on.click={side_panel.show(:names)}>
          <Icon name={icons.triangle_alert}/>
          <span>{warning}</span>
        </button>
      }
    </div>
  </div>
}

view DrawTools() {
  <button
    class="ghost"
    data-tip="Retrace the leg that led here"
    disabled={project.trek.route.way_back() is none}
    on.click={tools.walk_back()}
  >
    <Icon name={icons.footprints}/>
    "Walk back"
  </button>
  <p>"Drag to draw the next leg, or click for a straight one."</p>
}

view AdjustTools() {
  if selection.bend is none {
    <p>"Drag a stop or a bend to move it, or a small dot to add a bend."</p>
  } else {
    <button class="ghost" on.click={tools.stop_at_bend()}>
      <Icon name={icons.tent}/>"Make it a stop"
    </button>
    <button class="ghost" on.click={tools.remove_selected()}>
      <Icon name={icons.trash}/>"Remove the bend"
    </button>
  }
}
