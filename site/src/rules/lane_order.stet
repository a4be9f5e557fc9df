// Decides which side of each other two passes are on, once for the whole of each stretch.
import ./stretches { Side, Stretch, most_slip }
import ./survey { Survey, closing_distance }

// Passes that are never drawn this far apart coincide.
const least_offset = 0.5

// The nearest point of another pass.
pub data Neighbor { at: Int, is_oncoming: Bool, stretch: Int }

// The side that a stretch's later pass is on at each point from its `first`, once that's decided.
data Sides { first: Int, each: List<Side?> }

pub type LaneOrder {
  // Each point's neighbors, in walking order.
  pub readonly neighbors: List<List<Neighbor>>,
  sides: List<Sides>,
}

pub fn LaneOrder.new(survey: Survey) -> LaneOrder {
  all = stretches.find(survey).sorted_by(freedom)
  var order = LaneOrder { neighbors: neighbors_in(all, survey), sides: all.map(sides_at_ends) }

  for i, stretch in all {
    decided = sides_between(order.known_sides(stretch, survey), stretch, survey)
    order.sides[i].each = decided
  }

  order
}

// Each stretch has to fit in with those before it. So one that's given its side goes before one
// that can choose, and one whose lines can cross anywhere goes last.
fn freedom(stretch: Stretch) -> Int {
  match (stretch.start, stretch.end) {
    (some(start), some(end)) if start != end => 2
    (none, none) => 1
    else => 0
  }
}

fn neighbors_in(all: [Stretch], survey: Survey) -> List<List<Neighbor>> {
  var neighbors = List.filled(survey.points.size, List<Neighbor>())
  for stretch, Stretch { is_oncoming, first, beside, .. } in all {
    way = if is_oncoming { -1 } else { 1 }
    var next = beside[0]
    for i, other in beside {
      at = first + i
      neighbors[at].push(Neighbor { at: other, is_oncoming, stretch })

      // Each point of the earlier pass gets one neighbor too, once the later has drawn abreast.
      while (other - next) * way >= 0 {
        is_nearing = i + 1 < beside.size
          and survey.distance_squared(at + 1, next) < survey.distance_squared(at, next)
        if is_nearing { break }
        neighbors[next].push(Neighbor { at, is_oncoming, stretch })
        next += way
      }
    }
  }

  for edit list in neighbors { list.sort_by(neighbor => neighbor.at) }
  neighbors
}

fn sides_at_ends(stretch: Stretch) -> Sides {
  size = stretch.beside.size
  each = List.filled_by(size, i => {
    if i < most_slip { stretch.start } else if i >= size - most_slip { stretch.end } else { none }
  })

  Sides { first: stretch.first, each }
}

// Whether a neighbor is on the left of someone who walks through this point, once that's decided.
pub fn LaneOrder.is_on_left(self, at: Int, neighbor: Neighbor) -> Bool? {
  sides = @sides[neighbor.stretch]
  side = try sides.each[max(at, neighbor.at) - sides.first]
  (side == :left) == (neighbor.at > at or neighbor.is_oncoming)
}

fn side_if(is_left: Bool) -> Side {
  if is_left { :left } else { :right }
}

// The steps of a stretch at which the later pass has no choice of side. If there are none, this
// chooses.
fn LaneOrder.known_sides(self, stretch: Stretch, survey: Survey) -> List<(Int, Side)> {
  var known = List<(Int, Side)>(), i = 0
  last = stretch.beside.size - 1
  if stretch.start is some(side) { known.push((0, side)) }
  while i <= last {
    if @side_of_third(stretch, i, survey) is some(side) { known.push((i, side)) }

    // Asking takes longer in a thick bundle, so there it's done less often.
    i += 1 + @neighbors[stretch.first + i].size / 8
  }

  if stretch.end is some(side) { known.push((last, side)) }
  if known.is_empty() {
    side = @side_of_turn(stretch, 0, survey)
      else @side_of_turn(stretch, last, survey)
      else drawn_side(stretch, survey)
    known.push((0, side))
  }

  known
}

// If a third pass is already between two, the later one is on the same side as it is.
fn LaneOrder.side_of_third(self, stretch: Stretch, i: Int, survey: Survey) -> Side? {
  (at, other, is_oncoming) = (stretch.first + i, stretch.beside[i], stretch.is_oncoming)
  if survey.is_tip(at) or survey.is_tip(other) { return none }

  theirs = @neighbors[other]
  var start = 0
  for mine in @neighbors[at] {
    is_left_of_later = @is_on_left(at, mine) else continue

    // Both lists are in walking order, so each search goes on from the last.
    while start < theirs.size and theirs[start].at < mine.at - most_slip { start += 1 }
    for j in start..theirs.size {
      third = theirs[j]
      if third.at > mine.at + most_slip { break }
      if (third.is_oncoming != mine.is_oncoming) != is_oncoming { continue }
      is_left_of_earlier = @is_on_left(other, third) else continue
      if (is_left_of_earlier == is_left_of_later) == is_oncoming {
        return side_if(is_left_of_earlier)
      }
    }
  }

  none
}

// Where the line turns back beside a pass that goes by, it stays on the same side of that pass.
fn LaneOrder.side_of_turn(self, stretch: Stretch, i: Int, survey: Survey) -> Side? {
  (at, other, is_oncoming) = (stretch.first + i, stretch.beside[i], stretch.is_oncoming)
  for (turn, passing) in [(at, other), (other, at)] {
    if survey.from_halt[passing] < closing_distance { continue }
    for arm in @neighbors[passing] {
      tip = survey.nearest_halt[turn]
      is_other_arm = survey.is_end[tip]
        and max((turn - tip).abs(), (arm.at - tip).abs()) <= most_slip
        and arm.is_oncoming != is_oncoming
      if is_other_arm and @is_on_left(passing, arm) is some(is_left) {
        return side_if(is_left == (turn > passing or is_oncoming))
      }
    }
  }

  none
}

// The side that the later pass was mostly drawn on, or the left if it was drawn on neither.
fn drawn_side(stretch: Stretch, survey: Survey) -> Side {
  var total = 0.0, is_exact = true
  for i, other in stretch.beside {
    at = stretch.first + i
    to_left = survey.across(other, at, stretch.is_oncoming).cross(survey.headings[other])
    is_exact = is_exact and to_left.abs() < least_offset
    total += to_left

    // Neither line can leave its stop, so two different stops that are abreast decide.
    if survey.nearest_halt[at] == at and survey.from_halt[other] < closing_distance {
      halt = survey.points[survey.nearest_halt[other]]
      halt_to_left = (survey.points[at] - halt).cross(survey.headings[other])
      if halt_to_left.abs() >= least_offset { return side_if(halt_to_left > 0.0) }
    }
  }

  side_if(is_exact or total >= 0.0)
}

// A side for each step. It changes once between two known sides that differ, and nowhere else.
fn sides_between(known: [(Int, Side)], stretch: Stretch, survey: Survey) -> List<Side?> {
  var sides = List<Side?>()
  for k in 1..known.size {
    ((from, side), (to, next)) = (known[k - 1], known[k])
    if side != next {
      sides.grow_by(crossing(stretch, from, to, survey) - sides.size, side)
    }
  }

  sides.grow_by(stretch.beside.size - sides.size, known[known.size - 1].1)
  sides
}

// Lines cross midway between two steps, or near there if that keeps the crossing clearer of a stop.
fn crossing(stretch: Stretch, from: Int, to: Int, survey: Survey) -> Int {
  (middle, leeway) = ((from + to + 1) / 2, (to - from) / 4)
  clearest = List.filled_by(2 * leeway, i => middle - leeway + i).min_by(i => {
    from_halt = min(survey.from_halt[stretch.first + i], survey.from_halt[stretch.beside[i]])
    too_near = (2.0 * closing_distance - from_halt).ceil().to_int_clamped(0)
    (too_near, (i - middle).abs())
  })

  clearest else middle
}
