// What lies over the map while it's being edited. None of this is in the film.
import vectors { vec2 }
import ../rules/sketch
import ../rules/stage { Point, map_height, stage_width }
import ./player
import ./project
import ./selection
import ./tools

const nudge = 4.0

pub view Overlay() {
  <svg
    id="map"
    class="overlay {tools.tool.name}"
    class.playing={player.is_playing}
    viewBox="0 0 {stage_width} {map_height}"
    role="application"
    aria-label="Map"
    aria-description="Enter adds a stop, N and P select a stop or a bend, and the arrow keys move it."
    tabindex="0"
    on.pointerdown={tools.press(event)}
    on.pointermove={tools.move(event)}
    on.pointerup={tools.release(event)}
    on.pointercancel={tools.cancel()}
    on.pointerleave={tools.leave()}
    on.keydown={press_key(event)}
  >
    if tools.tool == :draw { <Pencil/> } else { <Handles/> }
    <Crowded/>
    if selection.point is some(at) {
      <circle
        class="selected"
        cx={at.x}
        cy={at.y}
        r={if selection.stop is none { 10 } else { 17 }}
      />
    }
  </svg>
  if project.film is none and tools.gesture is :idle {
    <p class="invitation">
      <b>"Where does the trek begin?"</b>
      "Click to place the trailhead, or drag to draw the first leg."
    </p>
  }
}

fn press_key(event: KeyEvent) {
  if event.key != "Enter" and selection.point is none { return }
  match event.key {
    "Enter" => tools.add_stop()
    "ArrowLeft" => tools.nudge(vec2(-nudge, 0.0))
    "ArrowRight" => tools.nudge(vec2(nudge, 0.0))
    "ArrowUp" => tools.nudge(vec2(0.0, -nudge))
    "ArrowDown" => tools.nudge(vec2(0.0, nudge))
    else => return
  }

  event.prevent_default()
}

// The leg that letting go, or a click, would add.
view Pencil() {
  live start: List<Point> = if project.trek.route.stops.last() is some(last) {
    [last.at]
  } else {
    []
  }

  if tools.gesture is :drawing(stroke) {
    <polyline class="stroke" points={points(@start + stroke)}/>
  }
  if tools.aim is some(aim) {
    if tools.gesture is :idle { <polyline class="guide" points={points(@start + [aim])}/> }
    <circle class="aim" cx={aim.x} cy={aim.y} r="7"/>
  }
}

fn points(line: [Point]) -> Text { line.map(point => "{point.x},{point.y}").join(" ") }

view Handles() {
  live handles = sketch.handles(project.trek.route)

  <g class="handles">
    for i, handle in @handles key i {
      match handle.role {
        :stop(_) => <circle class="stop" cx={handle.at.x} cy={handle.at.y} r="14"/>
        :bend => <circle class="bend" cx={handle.at.x} cy={handle.at.y} r="6"/>
        :gap(_) => <circle class="gap" cx={handle.at.x} cy={handle.at.y} r="4"/>
      }
    }
  </g>
}

// Rings each stop whose name has no room.
view Crowded() {
  film = project.film else return

  for stop in film.crowded_out() {
    <circle class="crowded" cx={film.stop(stop).at.x} cy={film.stop(stop).at.y} r="13"/>
  }
}
