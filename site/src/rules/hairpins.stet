// Lanes move a line sideways, so hairpins that are drawn on each other would share one tip. This
// lengthens the wider of them, to go round the narrower.
import ./lanes { lane_gap }
import ./stage { Vector }
import ./survey { Survey, closing_distance, is_sharp, parting_distance }

// `width` is between its arms once they're in their lanes. `reach` is how many points of each
// may be moved.
data Hairpin { tip: Int, outward: Vector, width: F64, reach: Int }

pub fn nest(edit line: List<Vector>, survey: Survey, stops: [Int]) {
  arm = (closing_distance / survey.step).ceil().to_int_clamped(1)
  all = hairpins(line, survey, stops, arm).sorted_by(it => it.width.round().to_int_clamped())
  for i, outer in all {
    var lack = 0.0
    for inner in all[..i] {
      if not turn_together(inner, outer, survey) { continue }
      room = min((outer.width - inner.width) / 2.0, lane_gap)
      for at in inner.tip - arm..inner.tip + arm {
        lack = max(lack, (line[at] - line[outer.tip]).dot(outer.outward) + room)
      }
    }

    // In a thick bundle, each would otherwise push the next farther from where it was drawn.
    push = outer.outward * min(lack, 2.0 * lane_gap)
    for at in outer.tip - outer.reach..outer.tip + outer.reach {
      part = F64(at - outer.tip) / F64(outer.reach)
      line[at] += push * (1.0 - part * part)
    }
  }
}

// This leaves out any that's at a stop, where lanes close up.
fn hairpins(line: [Vector], survey: Survey, stops: [Int], arm: Int) -> List<Hairpin> {
  var found = List<Hairpin>()
  for tip in arm..line.size - arm {
    if not is_sharp(survey.points, tip, survey.step) { continue }
    from_stop = stops.map(stop => (stop - tip).abs()).min() else panic("a line ends at a stop")
    if from_stop < arm { continue }
    base = survey.points[tip - arm].mix(survey.points[tip + arm], 0.5)
    found.push(Hairpin {
      tip,
      outward: (survey.points[tip] - base).normalize_or_zero(),
      width: (line[tip - arm] - line[tip + arm]).length(),
      reach: min(from_stop, 2 * arm),
    })
  }

  found
}

fn turn_together(one: Hairpin, other: Hairpin, survey: Survey) -> Bool {
  survey.distance_squared(one.tip, other.tip) < parting_distance * parting_distance
    and one.outward.dot(other.outward) > 0.8
}
