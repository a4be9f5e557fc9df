// The distance and the heights of a leg that came from a recorded track. They're in whole
// centimeters, so that cutting and joining legs loses nothing.
import json { Json }
import ./figure_promises {
  climb_alike, cutting_is_harmless, faded, fitted_steps, length_of, steps_of,
}
import ./graph { Graph }
import ./route { Height, drawn_height }

pub const centimeters_per_kilometer = 100_000.0

// These are about as fine as the trail and the profile are painted.
const pixels_per_pace = 2.0
const most_paces = 2500
const drawn_steps = 16

pub type Length = Int where 0 <= it <= 1_000_000_000_000

// This has the range of a stop's height, so that a stop can be made anywhere on a profile.
pub type Level = Int where -50_000 <= it <= 900_000

// A step has the level at its end. One that `is_drawn` is part of a drawn leg that was joined on.
pub data Step { length: Length, level: Level, is_drawn: Bool = false }
pub Step is Json { omits_defaults = true }

pub data Recording {
  start: Level,
  steps: List<Step>,
  // How the distance is shared among equal pieces of the leg's line on the map. A piece may stand
  // for switchbacks that are too small to see.
  paces: List<Length> = [],
} where not steps.is_empty()

pub Recording is Json

pub fn length_near(centimeters: F64) -> Length {
  centimeters.round().to_int_clamped(0, 1_000_000_000_000)
}

pub fn level_near(centimeters: F64) -> Level {
  centimeters.round().to_int_clamped(-50_000, 900_000)
}

pub fn nearest_height(level: Level) -> Height { (level + 50).floor_div(100) }

pub fn Recording.length(self) -> Int { @steps.sum(step => Int(step.length)) }
pub fn Recording.kilometers(self) -> F64 { F64(@length()) / centimeters_per_kilometer }
pub fn Recording.end(self) -> Level { @steps[@steps.size - 1].level }

// These begin with a step to where the leg starts.
pub fn Recording.all_steps(self) -> List<Step> { [Step { length: 0, level: @start }] + @steps }

// The same leg between stops of these heights. Each difference fades evenly along it. A stop's
// height is in whole meters, so less than half of one is no difference.
pub fn Recording.fitted(self, from: Height, to: Height) -> Recording {
  claim steps_of(result) == fitted_steps(self, from, to)
  claim nearest_height(result.start) == from and nearest_height(result.end()) == to
  claim length_of(result.steps) == length_of(@steps)

  (first, last) = (from - nearest_height(@start), to - nearest_height(@end()))
  if first == 0 and last == 0 { return self }

  whole = @length()
  var steps = List<Step>(), passed = 0
  for i, step in @steps {
    invariant steps.size == i and passed == length_of(@steps[..i]) and passed == length_of(steps)
    invariant every done in 0..i { steps[done] == faded(steps_of(self), done + 1, first, last) }

    passed += step.length
    prove passed == length_of(steps_of(self)[..i + 2]) and whole == length_of(steps_of(self))
    lift = if passed == whole {
      last * 100
    } else {
      first * 100 + part_of((last - first) * 100, passed, whole)
    }

    steps.push(Step { ..step, level: lifted(step.level, lift) })
  }

  Recording { start: lifted(@start, first * 100), steps, paces: @paces }
}

fn lifted(level: Level, lift: Int) -> Level { (level + lift).clamp(-50_000, 900_000) }
fn part_of(amount: Int, part: Int, whole: Int) -> Int { Int(i128(amount) * part / whole) }

// From a part of the leg's line, between 0 and 1, to the centimeters that have been walked there.
pub fn Recording.progress(self) -> Graph {
  (length, whole) = (F64(@length()), @paces.sum(pace => F64(pace)))
  if whole == 0.0 { return Graph { xs: [0.0, 1.0], ys: [0.0, length] } }
  var graph = Graph { xs: [0.0], ys: [0.0] }, passed = 0.0
  for i, pace in @paces {
    passed += F64(pace)
    graph.add(F64(i + 1) / F64(@paces.size), length * (passed / whole))
  }

  graph
}

// The paces for the part of a graph that's between two places on a line, which are in pixels.
pub fn paces_of(progress: Graph, from: F64, to: F64) -> List<Length> {
  count = ((to - from) / pixels_per_pace).ceil().to_int_clamped(1, most_paces)
  passed = List.filled_by(count + 1, i => progress.at(from + (to - from) * F64(i) / F64(count)))
  List.filled_by(count, i => length_near(passed[i + 1].round() - passed[i].round()))
}

pub fn Recording.reversed(self) -> Recording {
  steps = List.filled_by(@steps.size, i => {
    Step { ..@steps[i], level: if i == 0 { @start } else { @steps[i - 1].level } }
  })

  Recording { start: @end(), steps: steps.reversed(), paces: @paces.reversed() }
}

// A drawn leg's figures, to be joined to a recorded one's.
pub fn Recording.of_drawn(kilometers: F64, from: Height, to: Height) -> Recording {
  length = kilometers * centimeters_per_kilometer
  steps = List.filled_by(drawn_steps, i => {
    (before, part) = (F64(i) / F64(drawn_steps), F64(i + 1) / F64(drawn_steps))
    Step {
      length: length_near((length * part).round() - (length * before).round()),
      level: level_near(drawn_height(F64(from), F64(to), part) * 100.0),
      is_drawn: true,
    }
  })

  Recording { start: from * 100, steps }
}

// This leg and then the next, whose lines on the map are so many pixels long.
pub fn Recording.joined(self, next: Recording, pixels: F64, next_pixels: F64) -> Recording {
  claim steps_of(result) == steps_of(self) + steps_of(next)
  claim result.start == @start and result.end() == next.end()
  claim length_of(result.steps) == length_of(@steps) + length_of(next.steps)

  (line, next_line) = (max(pixels, 1.0), max(next_pixels, 1.0))
  (first, second, length) = (@progress(), next.progress(), F64(@length()))
  progress = Graph {
    xs: first.xs.map(part => part * line) + second.xs.map(part => line + part * next_line),
    ys: first.ys + second.ys.map(walked => length + walked),
  }

  paces = paces_of(progress, 0.0, line + next_line)
  Recording { start: @start, steps: @steps + next.all_steps(), paces }
}

// The two legs that this becomes, if it's cut where `pixels` of its line are behind.
pub fn Recording.cut(self, pixels: F64, pixels_ahead: F64) -> (Recording, Recording) {
  claim result.0.start == @start and result.0.end() == result.1.start and result.1.end() == @end()
  claim length_of(result.0.steps) + length_of(result.1.steps) == length_of(@steps)
  claim climb_alike(steps_of(self), steps_of(result.0) + steps_of(result.1))

  (line, by_part) = (pixels + pixels_ahead, @progress())
  progress = Graph { xs: by_part.xs.map(part => part * line), ys: by_part.ys }
  var left = progress.at(pixels).round().to_int_clamped(0), at = 0
  while at < @steps.size - 1 and left > @steps[at].length {
    left -= @steps[at].length
    at += 1
  }

  (behind, ahead) = @steps[at].cut(if at == 0 { @start } else { @steps[at - 1].level }, left)
  proof cutting_is_harmless(steps_of(self), at + 1, behind, ahead)
  (
    Recording {
      start: @start,
      steps: @steps[..at] + [behind],
      paces: paces_of(progress, 0.0, pixels),
    },
    Recording {
      start: behind.level,
      steps: [ahead] + @steps[at + 1..],
      paces: paces_of(progress, pixels, line),
    },
  )
}

fn Step.cut(self, from: Level, after: Int) -> (Step, Step) {
  require after >= 0

  length = min(after, @length)
  level = from + (@level - from) * length / max(@length, 1)
  (Step { ..self, length, level }, Step { ..self, length: @length - length })
}
