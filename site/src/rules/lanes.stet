// Where a trail runs over itself, each pass gets a lane of its own, as on a subway map.
import vectors { vec2 }
import ./hairpins
import ./lane_order { LaneOrder }
import ./stage { Vector }
import ./survey { Survey, closing_distance }

pub const lane_gap = 9.0

// Many passes are packed closer, so that the bundle is never wider than this.
const widest_bundle = 36.0

// A lane is joined gradually, over this many points to each side.
const blend_reach = 3

// A pass that has made way for another's stop comes back by at most this much at each point.
const steepest_return = 3.0

// Moves a line's points into their lanes. They're about `step` apart, and `stops` says which of
// them are stops.
pub fn spread(points: [Vector], step: F64, stops: [Int]) -> List<Vector> {
  survey = Survey(points, step, stops)
  order = LaneOrder(survey)
  lanes = List.filled_by(points.size, at => Lane.of(at, survey, order))
  var shifts: List<Vector> = [vec2(0.0, 0.0)]
  for i in 1..survey.halts.size {
    shifts += blended(lanes[survey.halts[i - 1] + 1..survey.halts[i]]) + [vec2(0.0, 0.0)]
  }

  // Lanes close up along the middle of the bundle, since the drawn lines may be on the wrong sides.
  placed = List.filled_by(points.size, at => {
    closed = lanes[at].to_middle - lanes[survey.nearest_halt[at]].to_middle
    points[at] + closed.mix(shifts[at], survey.openness(at))
  })

  swerves = swerves_round_stops(placed, lanes, survey, order)
  var line = List.filled_by(points.size, at => placed[at] + swerves[at] * survey.openness(at))
  hairpins.nest(edit line, survey, stops)
  line
}

// The way from a point to the middle of the passes there, and from that middle to its own lane.
data Lane { others: Int, to_middle: Vector, to_lane: Vector }

fn Lane.of(at: Int, survey: Survey, order: LaneOrder) -> Lane {
  others = order.neighbors[at].size
  var heading = survey.headings[at], across = vec2(0.0, 0.0), gaps_to_right = 0.0
  for neighbor in order.neighbors[at] {
    // Lanes are square to the bundle, except where several passes fan out, as at a hairpin.
    if others == 1 or survey.are_aligned(at, neighbor.at) {
      heading += survey.heading_with(neighbor.at, neighbor.is_oncoming)
    }

    across += survey.across(at, neighbor.at, neighbor.is_oncoming)
    gaps_to_right += if order.is_on_left(at, neighbor) == true { 0.5 } else { -0.5 }
  }

  right = heading.normalize_or_zero().perpendicular()
  gap = min(lane_gap, widest_bundle / F64(max(others, 1)))
  Lane {
    others,
    to_middle: across * (1.0 / F64(others + 1)),
    to_lane: right * (gaps_to_right * gap),
  }
}

// How far to move each point between two halts. A change of lane is spread out. The part of the
// move that undoes the hand's wobble isn't, or some of the wobble would be left.
fn blended(lanes: [Lane]) -> List<Vector> {
  var wobbles = List<Vector>(), wobble = vec2(0.0, 0.0)
  for at, lane in lanes {
    if at > 0 and lane.others == lanes[at - 1].others {
      wobble += lane.to_middle - lanes[at - 1].to_middle
    }

    wobbles.push(wobble)
  }

  rest = List.filled_by(lanes.size, at => lanes[at].to_middle + lanes[at].to_lane - wobbles[at])
  List.filled_by(lanes.size, at => wobbles[at] + mean_around(rest, at))
}

fn mean_around(vectors: [Vector], at: Int) -> Vector {
  near = vectors[max(at - blend_reach, 0)..min(at + blend_reach + 1, vectors.size)]
  var total = vec2(0.0, 0.0)
  for vector in near { total += vector }
  total * (1.0 / F64(near.size))
}

// A pass leaves its lane to reach its stop, so any that goes by without stopping has to make way.
// This is how far each point moves for that.
fn swerves_round_stops(
  placed: [Vector],
  lanes: [Lane],
  survey: Survey,
  order: LaneOrder,
) -> List<Vector> {
  rights = List.filled_by(placed.size, at => mean_around(survey.headings, at).perpendicular())
  var to_left = List.filled(placed.size, 0.0), to_right = List.filled(placed.size, 0.0)
  for stopping in 0..placed.size {
    if survey.from_halt[stopping] >= closing_distance { continue }
    for neighbor in order.neighbors[stopping] {
      // At a stop that they share, two passes' points may be a step apart.
      at = neighbor.at
      if survey.from_halt[at] < survey.from_halt[stopping] + 1.5 * survey.step { continue }

      offset = (placed[stopping] - placed[at]).dot(rights[at])
      room = (lanes[stopping].to_lane - lanes[at].to_lane).length() / 2.0
      if order.is_on_left(stopping, neighbor) == neighbor.is_oncoming {
        to_right[at] = max(to_right[at], room + offset)
      } else {
        to_left[at] = max(to_left[at], room - offset)
      }
    }
  }

  taper(edit to_left)
  taper(edit to_right)
  List.filled_by(placed.size, at => rights[at] * (to_right[at] - to_left[at]))
}

fn taper(edit swerves: List<F64>) {
  for at in 1..swerves.size {
    swerves[at] = max(swerves[at], swerves[at - 1] - steepest_return)
  }

  for at in reverse 1..swerves.size {
    swerves[at - 1] = max(swerves[at - 1], swerves[at] - steepest_return)
  }
}
