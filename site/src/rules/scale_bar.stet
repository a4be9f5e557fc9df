// The scale bar, in the map's bottom left corner.
import ./placement { Rect }
import ./stage { map_height }
import ./trek { Trek }

// This holds the bar and its words, however long they are.
pub const box = Rect { left: 16, top: map_height - 28, right: 236, bottom: map_height }

// A round number of kilometers, and how wide that is on the stage.
pub fn length(trek: Trek) -> (F64, F64) {
  lengths = [0.1, 0.2, 0.5, 1.0, 2.0, 5.0, 10.0, 20.0, 50.0, 100.0, 200.0, 500.0]
  kilometers = lengths.last_where(it => it <= trek.kilometers(150.0)) else lengths[0]
  (kilometers, kilometers / trek.kilometers(1.0))
}

test "the scale bar is the longest round distance that fits" {
  expect length(Trek { id: "", map_width: 128 }) == (10.0, 100.0)
}
