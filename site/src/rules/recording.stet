// The distance and the heights of a leg that came from a recorded track. They're in whole
// centimeters, so that cutting and joining legs loses nothing.
import json { Json }
import ./graph { Graph }
import ./route { Height }

pub const centimeters_per_kilometer = 100_000.0

pub type Length = Int where 0 <= it <= 1_000_000_000_000

// This has the range of a stop's height, so that a stop can be made anywhere on a profile.
pub type Level = Int where -50_000 <= it <= 900_000

// A step has the level at its end. One that `is_drawn` is part of a drawn leg that was joined on.
pub data Step { length: Length, level: Level, is_drawn: Bool = false }
pub Step is Json { omits_defaults = true }

pub data Recording {
  start: Level,
  steps: List<Step>,
  // How the distance is shared among equal pieces of the leg's line on the map. A piece may stand
  // for switchbacks that are too small to see.
  paces: List<Length> = [],
} where not steps.is_empty()

pub Recording is Json

pub fn level_near(centimeters: F64) -> Level {
  centimeters.round().to_int_clamped(-50_000, 900_000)
}

pub fn nearest_height(level: Level) -> Height { (level + 50).floor_div(100) }

pub fn Recording.length(self) -> Int { @steps.sum(step => Int(step.length)) }
pub fn Recording.kilometers(self) -> F64 { F64(@length()) / centimeters_per_kilometer }
pub fn Recording.end(self) -> Level { @steps[@steps.size - 1].level }

// The same leg between stops of these heights. Each difference fades evenly along it. A stop's
// height is in whole meters, so less than half of one is no difference.
pub fn Recording.fitted(self, from: Height, to: Height) -> Recording {
  (first, last) = (from - nearest_height(@start), to - nearest_height(@end()))
  if first == 0 and last == 0 { return self }

  whole = F64(max(@length(), 1))
  var steps = List<Step>(), passed = 0.0
  for step in @steps[..@steps.size - 1] {
    passed += F64(step.length)
    lift = F64(first) + F64(last - first) * passed / whole
    steps.push(Step { ..step, level: level_near(F64(step.level) + lift * 100.0) })
  }

  steps.push(Step { ..@steps[@steps.size - 1], level: lifted(@end(), last) })
  Recording { start: lifted(@start, first), steps, paces: @paces }
}

fn lifted(level: Level, meters: Int) -> Level { (level + meters * 100).clamp(-50_000, 900_000) }

// From a part of the leg's line, between 0 and 1, to the centimeters that have been walked there.
pub fn Recording.progress(self) -> Graph {
  (length, whole) = (F64(@length()), @paces.sum(pace => F64(pace)))
  if whole == 0.0 { return Graph { xs: [0.0, 1.0], ys: [0.0, length] } }
  var graph = Graph { xs: [0.0], ys: [0.0] }, passed = 0.0
  for i, pace in @paces {
    passed += F64(pace)
    graph.add(F64(i + 1) / F64(@paces.size), length * (passed / whole))
  }

  graph
}
