// Finds where a line runs along itself, and how each two passes part again.
import ./curve
import ./survey { Survey, parting_distance }

// Two searches for the same place on a pass find points that are at most this many apart.
pub const most_slip = 3

// From one point to the next, another pass is looked for within this many points of where it was.
const search_reach = 8

// Where the later of two passes is, as seen by someone who walks the earlier.
pub type Side = left | right

// Two passes, from where they meet to where they part. `beside` has the earlier one's nearest point
// for each point of the later, from its `first`. `start` and `end` are the sides that the later
// pass comes from and leaves by, and there's none where either pass ends.
pub data Stretch { is_oncoming: Bool, first: Int, beside: List<Int>, start: Side?, end: Side? }

// Every stretch, in the order that the later passes come to them.
pub fn find(survey: Survey) -> List<Stretch> {
  var found = List<Stretch>(), ongoing = List<Int>(), cells = Map<Int, List<Int>>()
  var covered = Covered { by: List.filled(2 * survey.points.size, -1) }
  for at in 0..survey.points.size {
    if survey.is_end[at] { continue }
    ongoing.retain(i => at < found[i].first + found[i].beside.size)
    for i in ongoing { covered.add(at, found[i]) }

    home = cell(survey, at)
    for nearby in cells_around {
      for other in cells.get(home + nearby) else continue {
        is_oncoming = survey.headings[at].dot(survey.headings[other]) < 0.0
        if covered.has(at, other, is_oncoming) { continue }
        if not runs_along(survey, at, other) { continue }
        stretch = stretch_through(survey, at, other, is_oncoming)
        covered.add(at, stretch)
        ongoing.push(found.size)
        found.push(stretch)
      }
    }

    cells.get_or_insert(home, []).push(at)
  }

  found
}

// Points are sorted into square cells, so that those near one are quick to find.
const cells_per_row = 4096
const cells_around = List.filled_by(9, i => (i / 3 - 1) * cells_per_row + i % 3 - 1)

fn cell(survey: Survey, at: Int) -> Int {
  corner = (survey.points[at] * (1.0 / (parting_distance + survey.step))).map(F64.floor)
  corner.y.to_int_clamped() * cells_per_row + corner.x.to_int_clamped()
}

// For each point, in each direction, the latest point that's known to share a stretch with it.
type Covered { by: List<Int> }

fn slot(point: Int, is_oncoming: Bool) -> Int {
  2 * point + if is_oncoming { 1 } else { 0 }
}

fn Covered.has(self, at: Int, other: Int, is_oncoming: Bool) -> Bool {
  @by[slot(other, is_oncoming)] == at
}

fn Covered.add(edit self, at: Int, stretch: Stretch) {
  other = stretch.beside[at - stretch.first]
  for near in max(other - most_slip, 0)..min(other + most_slip + 1, at) {
    @by[slot(near, stretch.is_oncoming)] = at
  }
}

// The points of two passes aren't abreast, so this measures to the steps on each side of `other`.
fn are_together(survey: Survey, at: Int, other: Int) -> Bool {
  steps = survey.points[max(other - 1, 0)..other + 2]
  survey.distance_squared(at, other) < parting_distance * parting_distance
    or curve.distance_to_line(survey.points[at], steps) < parting_distance
}

// Whether an earlier point is the nearest of another pass, which runs along this one and doesn't
// just cross it.
fn runs_along(survey: Survey, at: Int, other: Int) -> Bool {
  apart = survey.distance_squared(at, other)
  at - other >= 2
    and apart <= survey.distance_squared(at, other - 1)
    and apart <= survey.distance_squared(at, other + 1)
    and survey.are_aligned(at, other)
    and are_together(survey, at, other)
}

fn stretch_through(survey: Survey, at: Int, other: Int, is_oncoming: Bool) -> Stretch {
  (behind, start) = follow(survey, at, other, is_oncoming, -1)
  (ahead, end) = follow(survey, at, other, is_oncoming, 1)
  beside = behind.reversed() + [other] + ahead
  Stretch { is_oncoming, first: at - behind.size, beside, start, end }
}

// Walks on from a point, a `way` of 1 or -1 at a time, until it parts from the earlier pass,
// however they wander meanwhile. Returns that pass's nearest point at each step, and the side it's
// left by.
fn follow(
  survey: Survey,
  from: Int,
  origin: Int,
  is_oncoming: Bool,
  way: Int,
) -> (List<Int>, Side?) {
  other_way = if is_oncoming { -way } else { way }

  // Someone who keeps up on the other pass, and never steps back, could be this many points on.
  // Following only the nearest point would lose that pass at a hairpin.
  var fewest = 0, most = 0
  var at = from, nearest = origin, beside = List<Int>(), alongside = 0, side: Side? = none
  while not survey.is_end[at] and not survey.is_end[nearest] {
    // The two arms of a hairpin meet at its tip.
    if is_oncoming and way < 0 and at - nearest <= 3 { break }

    at += way
    var is_near = false, least = F64.max_value()
    so_far = (nearest - origin) * other_way
    for count in max(fewest, so_far - search_reach)..=so_far + search_reach {
      other = origin + count * other_way
      if at - other < 2 { break }
      if are_together(survey, at, other) {
        if not is_near { fewest = count }
        is_near = true
        most = max(most, count)
        apart = survey.distance_squared(at, other)
        if apart < least and is_alongside(survey, at, other, is_oncoming) {
          least = apart
          nearest = other
          alongside = beside.size + 1
        }
      } else if count > most {
        break
      }

      if survey.is_end[other] { break }
    }

    if not is_near {
      to_left = (survey.points[at] - survey.points[nearest]).cross(survey.headings[nearest])
      side = if to_left > 0.0 { :left } else { :right }
      break
    }

    beside.push(nearest)
  }

  // A pass that doubles back as it leaves stays near for a while, but is no longer alongside.
  beside.truncate(alongside)
  (beside, side)
}

// Whether two points are heading the way that their stretch does. The end of a pass has no heading.
fn is_alongside(survey: Survey, at: Int, other: Int, is_oncoming: Bool) -> Bool {
  survey.is_end[at]
    or survey.is_end[other]
    or (survey.headings[at].dot(survey.headings[other]) < 0.0) == is_oncoming
}
