// From the legs of a track to their bends, as if a hand had drawn along them.
import vectors { vec2 }
import ./curve
import ./graph { Graph }
import ./recording { Length, paces_of }
import ./sketch { reach }
import ./stage { Point, Vector, stage_width }
import ./strokes

// A track that goes on for this many centimeters without leaving a place is taken for a recorder
// that was left on there.
const longest_stay = 500_000

// A point that's nearer than this many pixels to the last adds nothing to the line.
const finest_grain = 2.0

// These keep an edit quick, however tangled the track is. The passes are those of one leg over
// one piece of ground.
const most_pixels = 150_000.0
const most_bends = 2000
const most_bends_together = 200
const most_passes = 24
const fewest_passes = 4

// A point of a track on the map, and the centimeters that have been walked there.
pub data Mark { at: Vector, walked: Int }

pub data Traced { bends: List<Point>, paces: List<Length> }

// Each leg begins and ends at a stop. A place is `place_radius` pixels round.
pub fn trace(legs: [List<Mark>], place_radius: F64) -> List<Traced> {
  walked = legs.map(leg => without_stays(leg, place_radius))

  // Once the grain is coarser than the map, every leg is straight, and that always fits.
  var grain = finest_grain, passes = most_passes
  loop {
    lines = walked.map(leg => without_laps(thinned(leg, grain), 4.0 * grain, passes))
    if lines.sum(line => curve.length(line.map(mark => mark.at))) <= most_pixels {
      traced = lines.map(line => follow(line))
      if is_quick_to_edit(traced.flat_map(leg => leg.bends)) { return traced }
    }

    (grain, passes) = (grain * 2.0, fewest_passes)
  }
}

// Lanes take longest where many bends are together.
fn is_quick_to_edit(bends: [Point]) -> Bool {
  bends.size <= most_bends
    and bends
      .group_by(at => square(at.vector(), 32.0))
      .all((_, near) => near.size <= most_bends_together)
}

fn without_stays(leg: [Mark], radius: F64) -> List<Mark> {
  var line = List<Mark>(), first = 0
  while first < leg.size {
    rest = leg[first..]
    near =
      rest[..(rest.find_where(mark => (mark.at - rest[0].at).length() > radius) else rest.size)]
    if near[near.size - 1].walked - near[0].walked > longest_stay {
      line += in_and_out(near)
    } else {
      line += near
    }

    first += near.size
  }

  line
}

// The way in to the middle of a stay, and the way out again.
fn in_and_out(stay: [Mark]) -> List<Mark> {
  total = vec2(stay.sum(mark => mark.at.x), stay.sum(mark => mark.at.y))
  middle = total * (1.0 / F64(stay.size))
  nearing(stay, middle) + nearing(stay.reversed(), middle).reversed()
}

// Those that are nearer to a goal than any before them.
fn nearing(marks: [Mark], goal: Vector) -> List<Mark> {
  var found = List<Mark>(), least = F64.infinity()
  for mark in marks {
    away = (mark.at - goal).length()
    if away < least { found.push(mark) }
    least = min(least, away)
  }

  found
}

fn thinned(leg: [Mark], grain: F64) -> List<Mark> {
  var line: List<Mark> = [leg[0]]
  for mark in leg[1..leg.size - 1] {
    if (mark.at - line[line.size - 1].at).length() >= grain { line.push(mark) }
  }

  line + [leg[leg.size - 1]]
}

// How much line a square of the map has had, and which of its marks came last.
data Wear { pixels: F64 = 0.0, latest: Int = 0 }

// Leaves out each loop that's wholly on squares that the line has already been over `passes` times.
fn without_laps(leg: [Mark], side: F64, passes: Int) -> List<Mark> {
  var line: List<Mark> = [leg[0]], squares = Map<Int, Wear>(), last_fresh = 0
  for i in 1..leg.size - 1 {
    here = square(leg[i].at, side)
    edit wear = squares.get_or_insert(here, Wear {})
    if wear.pixels < side * F64(passes) {
      last_fresh = line.size
    } else if last_fresh < wear.latest < line.size and square(line[wear.latest].at, side) == here {
      line.truncate(wear.latest + 1)
      continue
    }

    wear.pixels += min((leg[i].at - leg[i - 1].at).length(), side)
    wear.latest = line.size
    line.push(leg[i])
  }

  line + [leg[leg.size - 1]]
}

fn square(at: Vector, side: F64) -> Int {
  (at.y / side).to_int_clamped() * stage_width + (at.x / side).to_int_clamped()
}

fn follow(leg: [Mark]) -> Traced {
  drawn = leg.map(mark => mark.at)
  walked = Graph { xs: curve.lengths_along(drawn), ys: leg.map(mark => F64(mark.walked)) }
  stroke = strokes.filled_in(drawn)
  along = curve.lengths_along(stroke)

  // Moving a bend by a hair can swing a hairpin wide, so the line is pinned at whole pixels.
  rounded = stroke.map(at => Point.near(at).vector())
  corners = strokes.pinned(rounded, strokes.corners_of(stroke, reach), reach)
  points = corners.map(at => rounded[at])

  // Each point of the stroke is matched to the line beside it, so that the profile suits the map.
  var progress = Graph { xs: [0.0], ys: [walked.ys[0]] }
  for span in 0..corners.size - 1 {
    (from, way) = (stroke[corners[span]], stroke[corners[span + 1]] - stroke[corners[span]])
    (start, length) = (progress.end(), max(curve.length(curve.span_line(points, span)), 1.0))
    var part = 0.0
    for at in corners[span] + 1..corners[span + 1] {
      part = ((stroke[at] - from).dot(way) / max(way.length_squared(), 1e-9)).clamp(part, 1.0)
      progress.add(start + length * part, walked.at(along[at]))
    }

    progress.add(start + length, walked.at(along[corners[span + 1]]))
  }

  progress.add(progress.end(), walked.ys[leg.size - 1])
  bends = points[1..points.size - 1].map(Point.near)
  Traced { bends, paces: paces_of(progress, 0.0, progress.end()) }
}
