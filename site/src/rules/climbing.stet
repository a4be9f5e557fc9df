// Adds up a route's climbing. A recorded rise counts once it reaches 10 m, and goes on until
// there's a dip of 10 m. This runs on through the stops, so it makes no difference where they are.
import ./figure_promises { gain_over, leg_profile, profile_until, swing_after, total_gain }
import ./recording { Level, Step }
import ./route { Route }

const least_bump = 1000

// `turn` is the top of the rise so far, or else the bottom of the dip.
pub type Swing { pub readonly level: Level, turn: Level, is_rising: Bool = false }
  claim 0 <= (if @is_rising { @turn - @level } else { @level - @turn }) < least_bump

// Nothing is higher than this, so the step to the start isn't a climb.
pub const before_the_start = Swing { level: 900_000, turn: 900_000 }

// Also returns the centimeters of climbing that the step adds.
pub fn Swing.after(self, step: Step) -> (Swing, Int) {
  level = step.level
  if step.is_drawn {
    return (Swing { level, turn: level }, max(level - @level, 0))
  }

  if level - @turn >= (if @is_rising { 0 } else { least_bump }) {
    (Swing { level, turn: level, is_rising: true }, level - @turn)
  } else if @turn - level >= (if @is_rising { least_bump } else { 0 }) {
    (Swing { level, turn: level }, 0)
  } else {
    (Swing { ..self, level }, 0)
  }
}

// In meters.
pub fn climbing(route: Route) -> Int {
  claim result == (total_gain(route) + 50) / 100

  var steps = List<Step>()
  for to in 1..route.stops.size {
    invariant steps == profile_until(route, to)

    steps += leg_steps(route, to)
  }

  var swing = before_the_start, total = 0
  for i, step in steps {
    invariant swing == swing_after(before_the_start, steps[..i])
    invariant total == gain_over(before_the_start, steps[..i])

    (next, gain) = swing.after(step)
    swing = next
    total += gain
  }

  (total + 50) / 100
}

fn leg_steps(route: Route, to: Int) -> List<Step> {
  require 1 <= to < route.stops.size
  claim result == leg_profile(route.stops[to - 1].place.height, route.stops[to])

  if route.recorded_leg(to) is some(leg) { return leg.all_steps() }
  [
    Step { length: 0, level: route.stops[to - 1].place.height * 100 },
    Step { length: 0, level: route.stops[to].place.height * 100, is_drawn: true },
  ]
}
