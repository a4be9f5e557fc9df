// Paints the trail, its stops and the marker.
import browser
import vectors { vec2 }
import ../rules/film { Film, Shot }
import ../rules/route { Kind }
import ../rules/stage { Vector }
import ./pen { Pen, day_color, fill, ink, paper, stroke, trace, trace_circle }

const ripple_frames = 20

pub fn paint(pen: Pen, film: Film, shot: Shot) {
  paint_trail_ahead(pen, film, shot)
  paint_trail_behind(pen, film, shot)

  // A place's first visit is painted last, so that it shows as reached from then on.
  for i, stop in reverse film.trek.route.stops {
    paint_symbol(pen, stop.place.kind, stop.at.vector(), shot.frame >= film.motion.pause_start(i))
  }

  paint_marker(pen, film, shot)
}

// This is traced from the end, so that the dots stay still as the marker eats into them.
fn paint_trail_ahead(pen: Pen, film: Film, shot: Shot) {
  trail = film.motion.trail
  trace(pen, trail.between(shot.position, trail.position_of(film.stop_count() - 1)).reversed())
  pen.set_line_dash([0.1, 7.0])
  stroke(pen, "rgb(34 39 43 / 0.6)", 2.6)
  pen.set_line_dash([0.0; 0])
}

fn paint_trail_behind(pen: Pen, film: Film, shot: Shot) {
  trail = film.motion.trail
  for to in 1..=shot.stop {
    trace(pen, trail.between(trail.position_of(to - 1), min(trail.position_of(to), shot.position)))
    stroke(pen, paper, 8.5)
    stroke(pen, day_color(film.stop(to).day), 5.0)
  }
}

// Each symbol is a polygon, given by its corners round the stop. A lake is a circle.
table corners(kind: Kind) -> List<(Int, Int)> {
  :camp    => [(0, -9), (9, 6), (-9, 6)]
  :village => [(0, -9), (7, -2), (7, 7), (-7, 7), (-7, -2)]
  :pass    => [(-8, -8), (0, -3), (8, -8), (8, 8), (0, 3), (-8, 8)]
  :summit  => [(0, -10), (8, 0), (0, 10), (-8, 0)]
  :lake    => []
}

fn paint_symbol(pen: Pen, kind: Kind, at: Vector, is_reached: Bool) {
  if kind == :lake {
    trace_circle(pen, at, 7.5)
  } else {
    trace(pen, corners(kind).map(((x, y)) => at + vec2(F64(x), F64(y))))
    pen.close_path()
  }

  fill(pen, if is_reached { ink } else { paper })
  stroke(pen, if is_reached { paper } else { ink }, 2.0)
}

// A ripple spreads from the marker on the frame that it arrives.
fn paint_marker(pen: Pen, film: Film, shot: Shot) {
  color = day_color(film.stop(shot.stop).day)
  waited = shot.frame - film.motion.pause_start(shot.stop)
  ripple =
    min(ripple_frames, film.motion.pause_end(shot.stop) - film.motion.pause_start(shot.stop) - 1)
  if 0 <= waited < ripple {
    spread = F64(waited) / F64(ripple)
    pen.global_alpha = 1.0 - spread
    trace_circle(pen, shot.marker.at, 11.0 + 20.0 * spread)
    stroke(pen, color, 3.0)
    pen.global_alpha = 1
  }

  paint_bead(pen, shot.marker.at, color)
}

pub fn paint_bead(pen: Pen, at: Vector, color: Str) {
  trace_circle(pen, at, 9.0)
  fill(pen, ink)
  trace_circle(pen, at, 6.5)
  fill(pen, color)
  stroke(pen, "#fff", 2.6)
}
