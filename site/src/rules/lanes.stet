// Where a trail runs over itself, each pass gets a lane of its own, as on a subway map.
import vectors { vec2 }
import ./curve
import ./stage { Vector }

pub const lane_gap = 9.0

// Many passes are packed closer, so that the bundle is never wider than this.
const widest_bundle = 36.0

// Passes are on the same stretch if they're closer than lanes would be, and within 35° of parallel.
const same_stretch = lane_gap
const least_alignment = 0.82

// A lane is joined gradually, over this many points to each side.
const blend_reach = 3

// How far to move each point of a line whose points are about `step` apart.
pub fn shifts(line: [Vector], step: F64) -> List<Vector> {
  survey = Survey(line, step)
  sharp = List.filled_by(line.size, at => survey.shift(at))
  List.filled_by(line.size, at => {
    mean(sharp[max(at - blend_reach, 0)..min(at + blend_reach + 1, line.size)])
  })
}

fn mean(vectors: [Vector]) -> Vector {
  var total = vec2(0.0, 0.0)
  for vector in vectors { total += vector }
  total * (1.0 / F64(vectors.size))
}

// A line, with its points sorted into square cells so that their neighbors are quick to find.
type Survey { line: List<Vector>, headings: List<Vector>, step: F64, cells: Map<Int, List<Int>> }

const cells_per_row = 4096

fn Survey.new(line: [Vector], step: F64) -> Survey {
  headings = List.filled_by(line.size, at => curve.heading(line, at))
  var survey = Survey { line, headings, step, cells: Map() }
  for at in 0..line.size {
    cell = survey.cell(at)
    survey.cells.get_or_insert(cell, []).push(at)
  }

  survey
}

fn Survey.cell(self, at: Int) -> Int {
  corner = (@line[at] * (1.0 / (same_stretch + @step))).map(F64.floor)
  corner.y.to_int_clamped() * cells_per_row + corner.x.to_int_clamped()
}

// The points that are abreast of this one and heading along the same stretch, in walking order.
fn Survey.abreast(self, at: Int) -> List<Int> {
  (home, heading) = (@cell(at), @headings[at])
  var found = List<Int>()
  for row in -1..=1 {
    for column in -1..=1 {
      for other in @cells.get(home + row * cells_per_row + column) else continue {
        apart = @line[other] - @line[at]
        is_near = apart.dot(heading).abs() <= @step and apart.cross(heading).abs() < same_stretch
        if is_near and @headings[other].dot(heading).abs() > least_alignment { found.push(other) }
      }
    }
  }

  found.sorted()
}

// One point for each time that the trail passes this one. Its own pass is given by itself.
fn Survey.passes(self, at: Int) -> List<Int> {
  points = @abreast(at)
  var passes = List<Int>()
  for i, other in points {
    is_same_pass =
      i > 0 and other - points[i - 1] <= 2 and @headings[other].dot(@headings[points[i - 1]]) > 0.0
    if not is_same_pass { passes.push(other) }
    if other == at { passes[passes.size - 1] = at }
  }

  passes
}

// Lanes are counted across the first pass's direction, so that every pass agrees on their order.
fn Survey.shift(self, at: Int) -> Vector {
  passes = @passes(at)
  lane = passes.find(at) else return vec2(0.0, 0.0)
  if passes.size == 1 { return vec2(0.0, 0.0) }

  is_with_first = @headings[at].dot(@headings[passes[0]]) > 0.0
  across = @headings[at].perpendicular() * if is_with_first { -1.0 } else { 1.0 }
  middle = (mean(passes.map(pass => @line[pass])) - @line[at]).dot(across)
  gaps = F64(passes.size - 1)
  across * (middle + (F64(lane) - gaps / 2.0) * min(lane_gap, widest_bundle / gaps))
}
