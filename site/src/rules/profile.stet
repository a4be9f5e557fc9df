// Where the height profile goes on the stage.
import vectors { vec2 }
import ./film { Film, Reading }
import ./placement { Rect }
import ./stage { Vector, map_height, stage_height, stage_width }

pub const chart = Rect {
  left: 448,
  top: map_height + 20,
  right: stage_width - 32,
  bottom: stage_height - 28,
}

const pieces_per_leg = 16

// The chart runs from `low` to `high` meters, with a line every `step`.
pub data Profile { low: Int, high: Int, step: Int, distance: F64 }

pub fn Profile.new(film: Film) -> Profile {
  (lowest, highest) = (film.figures.lowest, film.figures.highest)
  step = [50, 100, 200, 500, 1000, 2000].first_where(step => step * 3 >= highest - lowest) else 4000

  // The lowest point is above the floor, so that its ground shows, and a flat trek is in the
  // middle.
  low = (lowest - 1).floor_div(step) * step
  high = max(highest.ceil_div(step) * step, low + 2 * step)
  Profile { low, high, step, distance: film.distance() }
}

pub fn Profile.y(self, height: F64) -> F64 {
  F64(chart.bottom) - F64(chart.bottom - chart.top) * (height - F64(@low)) / F64(@high - @low)
}

pub fn Profile.point(self, reading: Reading) -> Vector { @plot(reading.kilometers, reading.height) }

fn Profile.plot(self, kilometers: F64, height: F64) -> Vector {
  part = if @distance > 0.0 { kilometers / @distance } else { 0.0 }
  vec2(F64(chart.left) + F64(chart.right - chart.left) * part, @y(height))
}

pub fn Profile.stop_point(self, film: Film, stop: Int) -> Vector {
  @point(film.reading(stop, film.motion.trail.position_of(stop)))
}

// The line for the leg that leads to a stop, as far as a position on it.
pub fn Profile.leg(self, film: Film, to: Int, until: Int) -> List<Vector> {
  from = film.motion.trail.position_of(to - 1)
  end = min(until, film.motion.trail.position_of(to))
  recorded = film.figures.recorded[to] else return List.filled_by(pieces_per_leg + 1, i => {
    @point(film.reading(to, from + (end - from) * i / pieces_per_leg))
  })

  (first, last, outline) = (film.reading(to, from), film.reading(to, end), recorded.outline)
  passed = outline.xs.partition_point(walked => first.kilometers + walked < last.kilometers)
  between = List.filled_by(passed, i => @plot(first.kilometers + outline.xs[i], outline.ys[i]))
  [@point(first)] + between + [@point(last)]
}
