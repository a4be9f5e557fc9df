import json
import ./film_fixtures { film_of, lengths_of }
import ./route_fixtures { route_through }

fn two_legs() -> Trek {
  Trek { id: "test", route: route_through([(100, 100), (200, 100), (300, 100)]) }
}

test "a stretch is kept in a saved file, until it's released" {
  var trek = two_legs()

  // The others had 666 frames beyond their least, and are left with a third of that.
  stretch(edit trek, 1, 954)
  expect Trek.read(json.encode(trek)).map(lengths_of) == some([19, 954, 19, 189, 19])
  release(edit trek, 1)
  expect lengths_of(trek) == [45, 510, 45, 555, 45]
}

test "a hold that no longer fits is set aside, and a later stretch doesn't bring it back" {
  var trek = two_legs()
  stretch(edit trek, 0, 100)
  stretch(edit trek, 1, 1200)
  trek.route.walk_back()
  stretch(edit trek, 0, 6)
  expect trek.route.stops[1].held_leg is none and lengths_of(trek)[0] == 6
}

fn holds_shown(trek: Trek) -> List<timeline.ClipLength?> {
  film_of(trek).wishes.map(wish => wish.held)
}

test "releasing one clip doesn't bring back a hold that was set aside" {
  var trek = two_legs()
  stretch(edit trek, 0, 100)
  stretch(edit trek, 1, 1200)
  trek.route.walk_back()
  release(edit trek, 0)
  expect holds_shown(trek).all(held => held is none)
}
