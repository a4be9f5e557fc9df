// What the pointer and the keys do on the map.
import vectors { vec2 }
import widgets/toasts
import ../rules/route { most_stops }
import ../rules/sketch { Handle }
import ../rules/stage { Point, Vector, stage_width }
import ../rules/timeline { last_frame }
import ./player
import ./project
import ./selection

pub type Tool = draw | adjust

pub type Gesture =
  | idle
  | drawing(stroke: List<Point>)
  | holding(handle: Handle, grabbed_at: Vector, has_moved: Bool)

// These are in the screen's pixels, since they're about hands and not about the map.
const grab_radius = 14.0
const least_drag = 3.0

var chosen = Tool.adjust
var pointer_id = 0
pub var gesture = Gesture.idle

// Where a click would put the next stop.
pub var aim: Point? = none

pub live tool = if project.trek.route.stops.is_empty() { Tool.draw } else { @chosen }

pub fn choose(next: Tool) {
  cancel()
  @chosen = next
  if next == :draw { player.seek(last_frame) }
}

fn zoom(event: PointerEvent) -> F64 { F64(stage_width) / event.width }
fn on_stage(event: PointerEvent) -> Vector { vec2(event.x, event.y) * zoom(event) }

pub fn press(event: PointerEvent) {
  if event.button != 0 or (@gesture is not :idle and event.id != @pointer_id) { return }
  @pointer_id = event.id
  at = on_stage(event)
  if @tool == :draw {
    choose(:draw)
    @gesture = :drawing([Point.near(at)])
  } else if sketch.handle_near(project.trek.route, at, grab_radius * zoom(event)) is some(handle) {
    player.seek(player.frame)
    select(handle)
    project.begin_drag()
    @gesture = :holding(handle, at, false)
  } else {
    selection.clear()
  }
}

fn select(handle: Handle) {
  match handle.role {
    :stop(index) => selection.select_stop(index)
    :bend => selection.select_bend(handle.at)
    :gap(_) => selection.select_gap(handle)
  }
}

// For someone with no pointer, this takes hold of the next handle, which the arrow keys then move.
pub fn select_next(way: Int) {
  handle = sketch.handle_after(project.trek.route, selection.point, way) else return
  choose(:adjust)
  select(handle)
  Window.focus("map")
}

pub fn move(event: PointerEvent) {
  if @gesture is not :idle and event.id != @pointer_id { return }
  at = on_stage(event)
  @aim = if @tool == :draw { sketch.snap(project.trek.route, Point.near(at)) } else { none }
  match copy @gesture {
    :idle => {}
    :drawing(stroke) => @gesture = :drawing(stroke + [Point.near(at)])
    :holding(handle, grabbed_at, has_moved) => {
      if not has_moved and (at - grabbed_at).length() < least_drag * zoom(event) { return }
      @gesture = :holding(handle, grabbed_at, true)
      to = Point.near(handle.at.vector() + at - grabbed_at)
      project.drag(trek => sketch.move_handle(edit trek.route, handle, to))
      if handle.role is not :stop(_) { selection.select_bend(to) }
    }
  }
}

pub fn release(event: PointerEvent) {
  if event.id != @pointer_id { return }
  match replace(edit @gesture, :idle) {
    :idle => {}
    :drawing(stroke) => draw(stroke)
    :holding(_, _, _) => project.finish_drag()
  }
}

pub fn leave() { @aim = none }

pub fn cancel() {
  if @gesture is :holding(_, _, _) { project.cancel_drag() }
  @gesture = :idle
}

fn has_room() -> Bool {
  is_full = project.trek.route.is_full()
  if is_full {
    toasts.show("Forty seconds has room for {most_stops} stops at most.", kind: :warning)
  }

  not is_full
}

fn draw(stroke: [Point]) {
  if not has_room() { return }
  project.change(trek => sketch.draw(edit trek.route, stroke))
  show_last_stop()
}

pub fn walk_back() {
  if not has_room() { return }
  project.change(trek => trek.route.walk_back())
  show_last_stop()
}

fn show_last_stop() {
  selection.select_stop(project.trek.route.stops.size - 1)
  player.seek(last_frame)
}

// For someone with no pointer, this adds a stop on free ground, which the arrow keys can then move.
pub fn add_stop() {
  route = project.trek.route
  from = route.stops.last()?.at.vector() else vec2(100.0, 285.0)
  turns = List.filled_by(60, i => vec2(F64(i).cos(), F64(i).sin()) * (90.0 + 6.0 * F64(i)))
  points = turns.map(turn => Point.near(from + turn))
  @chosen = @tool
  draw([points.first_where(point => route.stop_at(sketch.snap(route, point)) is none) else return])
}

// This does what a click on the selected stop would while drawing.
pub fn return_to_selected() {
  if selection.stop is some(index) { draw([project.trek.route.stops[index].at]) }
}

pub fn nudge(by: Vector) {
  from = selection.point else return
  to = sketch.nudged(project.trek.route, from, by) else return
  (stop, gap) = (copy selection.stop, copy selection.gap)
  if gap is some(handle) {
    project.change(trek => sketch.move_handle(edit trek.route, handle, to))
  } else {
    project.change(trek => trek.route.move_point(from, to), field: "nudge {stop else -1}")
  }

  if stop is none { selection.select_bend(to) }
}

pub fn remove_selected() {
  if selection.bend is some(bend) {
    project.change(trek => trek.route.remove_bend(bend))
  } else if selection.stop is some(index) {
    project.change(trek => trek.route.remove_stop(index, trek.map_width))
  }

  selection.clear()
}

pub fn stop_at_bend() {
  bend = selection.bend else return
  if not has_room() { return }
  project.change(trek => trek.route.stop_at_bend(bend))
  selection.select_stop(project.trek.route.stop_at(bend) else return)
}
