// Where a trail runs over itself, each pass gets a lane of its own, as on a subway map.
import vectors { vec2 }
import ./curve
import ./stage { Vector }

pub const lane_gap = 9.0

// Many passes are packed closer, so that the bundle is never wider than this.
const widest_bundle = 36.0

// Passes are on the same stretch if they're closer than lanes would be, and within 35° of parallel.
const same_stretch = lane_gap
const least_alignment = 0.82

// Passes that are drawn closer than this coincide, and neither is to one side of the other.
const least_offset = 0.5

// From one point to the next, the nearest point of another pass moves by at most this many.
const most_slip = 3

// A lane is joined gradually, over this many points to each side.
const blend_reach = 3

// How far to move each point of a line whose points are about `step` apart.
pub fn shifts(line: [Vector], step: F64) -> List<Vector> {
  survey = Survey(line, step)
  neighbors = survey.neighbors()
  sharp = List.filled_by(line.size, at => survey.shift(at, neighbors[at]))
  List.filled_by(line.size, at => {
    mean(sharp[max(at - blend_reach, 0)..min(at + blend_reach + 1, line.size)])
  })
}

fn mean(vectors: [Vector]) -> Vector {
  var total = vec2(0.0, 0.0)
  for vector in vectors { total += vector }
  total * (1.0 / F64(vectors.size))
}

// A line, with its points sorted into square cells so that their neighbors are quick to find.
type Survey { line: List<Vector>, headings: List<Vector>, step: F64, cells: Map<Int, List<Int>> }

const cells_per_row = 4096

fn Survey.new(line: [Vector], step: F64) -> Survey {
  headings = List.filled_by(line.size, at => curve.heading(line, at))
  var survey = Survey { line, headings, step, cells: Map() }
  for at in 0..line.size {
    cell = survey.cell(at)
    survey.cells.get_or_insert(cell, []).push(at)
  }

  survey
}

fn Survey.cell(self, at: Int) -> Int {
  corner = (@line[at] * (1.0 / (same_stretch + @step))).map(F64.floor)
  corner.y.to_int_clamped() * cells_per_row + corner.x.to_int_clamped()
}

// The points that are abreast of this one and heading along the same stretch, in walking order.
fn Survey.abreast(self, at: Int) -> List<Int> {
  (home, heading) = (@cell(at), @headings[at])
  var found = List<Int>()
  for row in -1..=1 {
    for column in -1..=1 {
      for other in @cells.get(home + row * cells_per_row + column) else continue {
        apart = @line[other] - @line[at]
        is_near = apart.dot(heading).abs() <= @step and apart.cross(heading).abs() < same_stretch
        if is_near and @headings[other].dot(heading).abs() > least_alignment { found.push(other) }
      }
    }
  }

  found.sorted()
}

// The nearest point of each pass that the trail makes here, in walking order. Its own is left out.
fn Survey.other_passes(self, at: Int) -> List<Int> {
  points = @abreast(at)
  var passes = List<Int>(), least = 0.0
  for i, other in points {
    is_same_pass =
      i > 0 and other - points[i - 1] <= 2 and @headings[other].dot(@headings[points[i - 1]]) > 0.0
    apart = if other == at { -1.0 } else { (@line[other] - @line[at]).length_squared() }
    if not is_same_pass { passes.push(other) }
    if not is_same_pass or apart < least {
      passes[passes.size - 1] = other
      least = apart
    }
  }

  passes.filter(pass => pass != at)
}

// Another pass beside a point. `seen_from` is how many steps it is to where the drawing showed
// which side it's on.
data Neighbor { at: Int, is_oncoming: Bool, is_on_left: Bool, seen_from: Int }

// A pass keeps the side that it was drawn on. If the drawing never shows one, it goes on the left
// of the pass that came first.
fn Survey.neighbor(self, at: Int, other: Int) -> Neighbor {
  is_oncoming = @headings[at].dot(@headings[other]) < 0.0
  along = (@headings[at] + @headings[other] * if is_oncoming { -1.0 } else { 1.0 }) * 0.5
  to_left = (@line[other] - @line[at]).cross(along)
  if to_left.abs() < least_offset {
    Neighbor {
      at: other,
      is_oncoming,
      is_on_left: other > at or is_oncoming,
      seen_from: @line.size,
    }
  } else {
    Neighbor { at: other, is_oncoming, is_on_left: to_left > 0.0, seen_from: 0 }
  }
}

// Each point's neighbors. Passes that coincide take the sides that they have where they part.
fn Survey.neighbors(self) -> List<List<Neighbor>> {
  var all = List.filled_by(@line.size, at => @other_passes(at).map(other => @neighbor(at, other)))
  for at in 1..all.size { inherit_sides(edit all, at, at - 1) }
  for at in reverse 0..all.size - 1 { inherit_sides(edit all, at, at + 1) }
  all
}

fn inherit_sides(edit all: List<List<Neighbor>>, at: Int, from: Int) {
  // Along an exact return, no side has been seen, so there's none to pass on.
  if all[from].all(neighbor => neighbor.seen_from == all.size) { return }

  var start = 0
  for i in 0..all[at].size {
    here = copy all[at][i]

    // Both lists are in walking order, so each search goes on from the last.
    while start < all[from].size and all[from][start].at < here.at - most_slip { start += 1 }
    for j in start..all[from].size {
      there = copy all[from][j]
      if there.at > here.at + most_slip { break }
      if there.is_oncoming == here.is_oncoming and there.seen_from + 1 < all[at][i].seen_from {
        all[at][i] = Neighbor { ..there, at: here.at, seen_from: there.seen_from + 1 }
      }
    }
  }
}

// Lanes are counted from the left of this point's own direction.
fn Survey.shift(self, at: Int, neighbors: [Neighbor]) -> Vector {
  if neighbors.is_empty() { return vec2(0.0, 0.0) }

  lane = neighbors.count(neighbor => neighbor.is_on_left)
  right = @headings[at].perpendicular()
  gaps = F64(neighbors.size)
  middle = neighbors.sum(neighbor => (@line[neighbor.at] - @line[at]).dot(right)) / (gaps + 1.0)
  right * (middle + (F64(lane) - gaps / 2.0) * min(lane_gap, widest_bundle / gaps))
}
