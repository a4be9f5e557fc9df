import ./film_fixtures { lengths_in }

fn free(naturals: [Size]) -> List<Wish> { naturals.map(natural => Wish { natural }) }

test "clips get their natural lengths when those fill the film" {
  expect lengths_in(Timeline(free([106, 806, 288]))) == [106, 806, 288]
}

test "stretching one clip shares the rest in proportion" {
  var wishes = free([106, 788, 306])
  stretch(edit wishes, 1, 988)
  expect lengths_in(Timeline(wishes)) == [56, 988, 156]
  stretch(edit wishes, 1, 388)
  expect lengths_in(Timeline(wishes)) == [206, 388, 606]
}

test "a stretch stops where the others are at their shortest, and leaves held clips alone" {
  var wishes = free([300, 300, 300, 300])
  stretch(edit wishes, 0, 100)
  stretch(edit wishes, 2, 5000)
  expect lengths_in(Timeline(wishes)) == [100, 6, 1088, 6]
  stretch(edit wishes, 2, -40)
  expect lengths_in(Timeline(wishes)) == [100, 547, 6, 547]
}

test "stretching the last free clip releases the others" {
  var wishes = free([400, 400, 400])
  for clip in 0..3 { stretch(edit wishes, clip, 100) }
  expect lengths_in(Timeline(wishes)) == [550, 550, 100]
}

test "holds that don't fit are released, the longest first" {
  var wishes = free([300, 300, 300, 300])
  wishes[0].held = 200
  wishes[1].held = 995
  settle(edit wishes)
  expect wishes.map(wish => wish.held) == [some(200), none, none, none]
}

test "a frame on a cut belongs to the clip that begins there" {
  timeline = Timeline(free([100, 800, 300]))
  expect [0, 99, 100, 899, 900, 1199].map(frame => timeline.clip_at(frame)) == [0, 0, 1, 1, 2, 2]
}

test "the most clips that fit all get the shortest length" {
  expect lengths_in(Timeline(free(List.filled(most_clips, 50))))
    .all(length => length == shortest_clip)
}
