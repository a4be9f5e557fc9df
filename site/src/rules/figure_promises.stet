// The wording of the claims about recorded legs, and the proofs that they share. All is in
// centimeters.
import ./climbing { Swing, before_the_start }
import ./recording { Level, Recording, Step, nearest_height }
import ./route { Height, Route, Stop }

pub spec fn length_of(steps: [Step]) -> Int { steps.sum(step => Int(step.length)) }

pub spec fn steps_of(recording: Recording) -> [Step] {
  [Step { length: 0, level: recording.start }] + recording.steps
}

// What's left at one step of the differences at a leg's ends, which are in meters.
pub spec fn faded(steps: [Step], at: Int, first: Int, last: Int) -> Step {
  (passed, whole) = (length_of(steps[..at + 1]), length_of(steps))
  lift = if at == 0 {
    first * 100
  } else if passed == whole {
    last * 100
  } else {
    first * 100 + (last - first) * 100 * passed / whole
  }

  Step { ..steps[at], level: (steps[at].level + lift).clamp(-50_000, 900_000) }
}

pub spec fn fitted_steps(recording: Recording, from: Height, to: Height) -> [Step] {
  (first, last) = (from - nearest_height(recording.start), to - nearest_height(recording.end()))
  steps = steps_of(recording)
  if first == 0 and last == 0 { return steps }
  range_list(0, steps.size).map(at => faded(steps, at, first, last))
}

pub spec fn leg_profile(from: Height, to: Stop) -> [Step] {
  if to.recording is some(recording) { return fitted_steps(recording.value, from, to.place.height) }
  [
    Step { length: 0, level: from * 100 },
    Step { length: 0, level: to.place.height * 100, is_drawn: true },
  ]
}

spec fn leg_of(route: Route, to: Int) -> [Step] {
  if not (1 <= to < route.stops.size) { return [] }
  leg_profile(route.stops[to - 1].place.height, route.stops[to])
}

// The profile through a route's first `count` stops.
pub spec fn profile_until(route: Route, count: Int) -> [Step] {
  if not (1 < count <= route.stops.size) { return [] }
  profile_until(route, count - 1) + leg_of(route, count - 1)
}

pub spec fn swing_after(swing: Swing, steps: [Step]) -> Swing {
  claim result.level == (steps.last()?.level else swing.level)

  step = steps.last() else return swing
  swing_after(swing, steps[..steps.size - 1]).after(step).0
}

pub spec fn gain_over(swing: Swing, steps: [Step]) -> Int {
  step = steps.last() else return 0
  earlier = steps[..steps.size - 1]
  gain_over(swing, earlier) + swing_after(swing, earlier).after(step).1
}

pub spec fn total_gain(route: Route) -> Int {
  gain_over(before_the_start, profile_until(route, route.stops.size))
}

spec fn recorded_length(stop: Stop) -> Int {
  if stop.recording is some(recording) { length_of(recording.steps) } else { 0 }
}

pub spec fn is_recorded(route: Route, to: Int) -> Bool {
  1 <= to < route.stops.size and route.stops[to].recording is not none
}

pub spec fn have_same_totals(one: Route, other: Route) -> Bool {
  one.stops.sum(recorded_length) == other.stops.sum(recorded_length)
    and total_gain(one) == total_gain(other)
}

// Whether each leg has the same recording, between the same heights.
pub spec fn have_same_recordings(one: Route, other: Route) -> Bool {
  one.stops.size == other.stops.size and every i in 0..one.stops.size {
    identical(one.stops[i].recording, other.stops[i].recording)
      and one.stops[i].place.height == other.stops[i].place.height
  }
}

spec fn agree_after(swing: Swing, one: [Step], other: [Step]) -> Bool {
  swing_after(swing, one) == swing_after(swing, other)
    and gain_over(swing, one) == gain_over(swing, other)
}

// Whether one list of steps can stand for another, whatever came before.
pub spec fn climb_alike(one: [Step], other: [Step]) -> Bool {
  every swing: Swing { agree_after(swing, one, other) }
}

proof fn swings_join(swing: Swing, first: [Step], second: [Step]) {
  spec middle = swing_after(swing, first)
  claim swing_after(swing, first + second) == swing_after(middle, second)
  claim gain_over(swing, first + second) == gain_over(swing, first) + gain_over(middle, second)

  if not second.is_empty() { swings_join(swing, first, second[..second.size - 1]) }
}

proof fn agree_in_place(swing: Swing, before: [Step], one: [Step], other: [Step], rest: [Step]) {
  require agree_after(swing_after(swing, before), one, other)
  claim agree_after(swing, before + one + rest, before + other + rest)

  swings_join(swing, before, one)
  swings_join(swing, before, other)
  swings_join(swing, before + one, rest)
  swings_join(swing, before + other, rest)
}

// A step may be cut in two at any level between its ends.
pub spec fn is_cut_of(from: Level, step: Step, behind: Step, ahead: Step) -> Bool {
  min(from, step.level) <= behind.level <= max(from, step.level)
    and ahead.level == step.level
    and behind.is_drawn == step.is_drawn
    and ahead.is_drawn == step.is_drawn
}

pub proof fn cutting_is_harmless(steps: [Step], at: Int, behind: Step, ahead: Step) {
  require 1 <= at < steps.size and is_cut_of(steps[at - 1].level, steps[at], behind, ahead)

  spec (before, rest) = (steps[..at], steps[at + 1..])
  spec parts = [behind, Step { length: 0, level: behind.level }, ahead]
  claim climb_alike(steps, before + parts + rest)

  prove every swing: Swing { agree_after(swing, steps, before + parts + rest) } by {
    agree_in_place(swing, before, [steps[at]], parts, rest)
  }
}

// Whether `more` has two legs, on each side of its stop `at`, in place of one of `fewer`'s.
spec fn has_one_more_stop(more: Route, fewer: Route, at: Int) -> Bool {
  more.stops.size == fewer.stops.size + 1
    and 1 <= at < fewer.stops.size
    and (every to in 1..at { leg_of(fewer, to) == leg_of(more, to) })
    and (every to in at + 1..fewer.stops.size { leg_of(fewer, to) == leg_of(more, to + 1) })
    and climb_alike(leg_of(fewer, at), leg_of(more, at) + leg_of(more, at + 1))
}

// They climb alike through `fewer`'s first `count` stops.
pub proof fn one_more_stop(more: Route, fewer: Route, at: Int, count: Int) {
  require has_one_more_stop(more, fewer, at) and 1 <= count <= fewer.stops.size

  spec profile = profile_until(fewer, count)
  claim if count <= at {
    profile == profile_until(more, count)
  } else {
    agree_after(before_the_start, profile, profile_until(more, count + 1))
  }

  if count > 1 {
    one_more_stop(more, fewer, at, count - 1)
    spec (before, leg) = (profile_until(fewer, count - 1), leg_of(fewer, count - 1))
    if count == at + 1 {
      agree_in_place(before_the_start, before, leg, leg_of(more, at) + leg_of(more, at + 1), [])
    } else if count > at + 1 {
      swings_join(before_the_start, before, leg)
      swings_join(before_the_start, profile_until(more, count), leg)
    }
  }
}
