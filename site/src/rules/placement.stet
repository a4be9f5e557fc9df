// Finds each label a place on the map and a time to be there. This knows only about boxes and
// frames.
import ./timeline { total_frames }

pub data Rect { left: Int, top: Int, right: Int, bottom: Int }

pub fn Rect.overlaps(self, other: Rect) -> Bool {
  @left < other.right and other.left < @right and @top < other.bottom and other.top < @bottom
}

// A box that's occupied from one frame up to another.
pub data Spot { box: Rect, from: Int, until: Int } where 0 <= from < until <= total_frames

pub fn Spot.has_frame(self, frame: Int) -> Bool { @from <= frame < @until }

pub fn Spot.clashes(self, other: Spot) -> Bool {
  @from < other.until and other.from < @until and @box.overlaps(other.box)
}

// Somewhere that a label could go, for the least time that it needs. A lower cost is better.
pub data Choice { spot: Spot, cost: Int }
pub data Request { stop: Int, rank: Int, choices: List<Choice> }

// A label has one spot for the whole film, so it has no way to jump. With none, it's to be
// reported.
pub data Label { request: Request, spot: Spot? }

// What it costs for a label to have to leave before the film ends.
const cost_of_leaving = 30

// Higher ranks choose first. Within a rank, later stops do, so that a name from behind fades out
// when one ahead needs its room.
pub fn place(requests: [Request], obstacles: [Spot]) -> List<Label> {
  claim is_permutation(result.map(label => label.request), requests)
  claim every i in 0..result.size { is_fair(result[i], result[..i], obstacles) }
  claim every later in 0..result.size {
    every earlier in 0..later { result[earlier].request.rank >= result[later].request.rank }
  }

  queue = requests.sorted_by(request => (-request.rank, -request.stop))
  var labels = List<Label>()
  for at, request in queue {
    invariant labels.size == at and every i in 0..at { labels[i].request == queue[i] }

    labels.push(Label { request, spot: best_spot(request, labels, obstacles) })
  }

  prove labels.map(label => label.request) == queue
  labels
}

// A label is judged only against those `ahead` of it, whose rank is at least its own. It clashes
// with none of them, and only they or an obstacle can make it leave early or go without.
pub spec fn is_fair(label: Label, ahead: [Label], obstacles: [Spot]) -> Bool {
  choices = label.request.choices
  spot = label.spot
    else return every choice in choices { is_blocked(choice.spot, ahead, obstacles) }
  is_asked_for = any choice in choices {
    spot.box == choice.spot.box
      and spot.from == choice.spot.from
      and spot.until >= choice.spot.until
  }

  is_asked_for and not is_blocked(spot, ahead, obstacles) and is_longest(spot, ahead, obstacles)
}

spec fn is_blocked(spot: Spot, labels: [Label], obstacles: [Spot]) -> Bool {
  (any obstacle in obstacles { spot.clashes(obstacle) })
    or (any label in labels { label.spot is some(other) and spot.clashes(other) })
}

spec fn is_longest(spot: Spot, labels: [Label], obstacles: [Spot]) -> Bool {
  spot.until == total_frames
    or is_blocked(Spot { ..spot, until: spot.until + 1 }, labels, obstacles)
}

fn best_spot(request: Request, ahead: [Label], obstacles: [Spot]) -> Spot? {
  claim is_fair(Label { request, spot: result }, ahead, obstacles)

  var best: Spot? = none, least_cost = 0
  for choice in request.choices {
    if best is not none and choice.cost >= least_cost { continue }
    spot = longest_stay(choice.spot, ahead, obstacles) else continue
    cost = choice.cost + if spot.until < total_frames { cost_of_leaving } else { 0 }
    if best is none or cost < least_cost { (best, least_cost) = (some(spot), cost) }
  }

  best
}

// Keeps a spot until something else needs it. Returns none if it's needed too soon.
fn longest_stay(least: Spot, ahead: [Label], obstacles: [Spot]) -> Spot? {
  claim (result is none) == is_blocked(least, ahead, obstacles)
  claim if result is some(spot) {
    spot.box == least.box
      and spot.from == least.from
      and spot.until >= least.until
      and not is_blocked(spot, ahead, obstacles)
      and is_longest(spot, ahead, obstacles)
  }

  until =
    min(first_need(least, obstacles), first_need(least, ahead.filter_map(label => label.spot)))
  if until < least.until { none } else { Spot { ..least, until } }
}

// The first frame of any of the others that wants this box once the spot has begun.
fn first_need(spot: Spot, others: [Spot]) -> Int {
  claim result <= total_frames
  claim every other in others {
    if is_in_the_way(other, spot) { result <= other.from }
  }

  claim result == total_frames
    or any other in others { is_in_the_way(other, spot) and result == other.from }

  var first = total_frames
  for other in others {
    if is_in_the_way(other, spot) { first = min(first, other.from) }
  }

  first
}

fn is_in_the_way(other: Spot, spot: Spot) -> Bool {
  spot.from < other.until and spot.box.overlaps(other.box)
}

// The harm that all this is to prevent: in no frame does a label share a pixel with another label,
// or with an obstacle.
pub proof fn nothing_is_covered(
  requests: [Request],
  obstacles: [Spot],
  frame: Int,
  x: Int,
  y: Int,
) {
  spec labels = place(requests, obstacles)
  claim every later in 0..labels.size {
    if labels[later].spot is some(spot) and covers(spot, frame, x, y) {
      (every obstacle in obstacles { not covers(obstacle, frame, x, y) })
        and every earlier in 0..later {
          not (labels[earlier].spot is some(other) and covers(other, frame, x, y))
        }
    }
  }
}

spec fn covers(spot: Spot, frame: Int, x: Int, y: Int) -> Bool {
  spot.from <= frame < spot.until
    and spot.box.left <= x < spot.box.right
    and spot.box.top <= y < spot.box.bottom
}
