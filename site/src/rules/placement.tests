// A box in one of a row of slots that don't overlap.
fn slot(number: Int, from: Int, until: Int) -> Spot {
  Spot {
    box: Rect { left: number * 100, top: 0, right: number * 100 + 100, bottom: 20 },
    from,
    until,
  }
}

// A label that needs one of these slots for 50 frames, and likes the earlier ones better.
fn asks(stop: Int, rank: Int, from: Int, slots: [Int]) -> Request {
  choices =
    List.filled_by(slots.size, i => Choice { spot: slot(slots[i], from, from + 50), cost: i })
  Request { stop, rank, choices }
}

fn spots(requests: [Request], obstacles: [Spot] = []) -> List<Spot?> {
  place(requests, obstacles).sorted_by(label => label.request.stop).map(label => label.spot)
}

test "a label takes its favorite spot, and stays to the end" {
  expect spots([asks(0, 1, 10, [3, 4])]) == [some(slot(3, 10, 1200))]
}

test "a label avoids an obstacle, unless that has gone by then" {
  expect spots([asks(0, 1, 10, [3, 4])], [slot(3, 0, 11)]) == [some(slot(4, 10, 1200))]
  expect spots([asks(0, 1, 10, [3, 4])], [slot(3, 0, 10)]) == [some(slot(3, 10, 1200))]
}

test "of two that want one spot at once, the lower rank goes without" {
  expect spots([asks(0, 2, 10, [3]), asks(1, 1, 30, [3])]) == [some(slot(3, 10, 1200)), none]
  expect spots([asks(0, 1, 10, [3]), asks(1, 2, 30, [3])]) == [none, some(slot(3, 30, 1200))]
}

test "an earlier name leaves for a later one of its own rank, but not for a lower one" {
  expect spots([asks(0, 1, 10, [3]), asks(1, 1, 500, [3])])
    == [some(slot(3, 10, 500)), some(slot(3, 500, 1200))]
  expect spots([asks(0, 2, 10, [3]), asks(1, 1, 500, [3])]) == [some(slot(3, 10, 1200)), none]
}

test "a label would rather take its second choice than leave early" {
  expect spots([asks(0, 1, 10, [3, 4]), asks(1, 1, 500, [3])])[0] == slot(4, 10, 1200)
}
