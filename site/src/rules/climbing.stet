// Adds up a route's climbing. A recorded rise counts once it reaches 10 m, and goes on until
// there's a dip of 10 m. This runs on through the stops, so it makes no difference where they are.
import ./recording { Level, Step }
import ./route { Route }

const least_bump = 1000

// `turn` is the top of the rise so far, or else the bottom of the dip.
data Tally { total: Int = 0, level: Level, turn: Level, is_rising: Bool = false }

fn Tally.after(self, step: Step) -> Tally {
  level = step.level
  if step.is_drawn {
    return Tally { total: @total + max(level - @level, 0), level, turn: level }
  }

  if level - @turn >= (if @is_rising { 0 } else { least_bump }) {
    Tally { total: @total + level - @turn, level, turn: level, is_rising: true }
  } else if @turn - level >= (if @is_rising { least_bump } else { 0 }) {
    Tally { total: @total, level, turn: level }
  } else {
    Tally { ..self, level }
  }
}

// In meters.
pub fn climbing(route: Route) -> Int {
  steps = List.filled_by(route.stops.size - 1, i => i + 1).flat_map(to => leg_steps(route, to))
  first = steps.first() else return 0
  var tally = Tally { level: first.level, turn: first.level }
  for step in steps { tally = tally.after(step) }
  (tally.total + 50) / 100
}

fn leg_steps(route: Route, to: Int) -> List<Step> {
  if route.recorded_leg(to) is some(leg) { return leg.all_steps() }
  [
    Step { length: 0, level: route.stops[to - 1].place.height * 100 },
    Step { length: 0, level: route.stops[to].place.height * 100, is_drawn: true },
  ]
}
