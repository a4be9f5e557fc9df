// Decides when a stored picture of a map can be deleted. One that no trek uses may still be wanted
// by Undo in another tab, or by a saved file, so it's kept for a month.
import json { Json }

const grace = 24h * 30

// When each picture's key was first found to be out of use.
pub data Unused { since: Map<Text, Moment> = Map() }
pub Unused is Json

// Takes the keys that are out of use now, and returns those whose time is up.
pub fn Unused.sweep(edit self, keys: [Text], now: Moment) -> List<Text> {
  claim every key in result {
    keys.has(key) and (old @since).get(key) is some(since) and now - since >= 720h
  }

  // No date is made up, and one that's back in use is forgotten.
  claim every key, since in @since { keys.has(key) and since == ((old @since).get(key) else now) }

  expired = keys.filter(key => @since.get(key) is some(since) and now - since >= grace)
  @since = Map.of(keys, key => (key, @since.get(key) else now))
  expired
}

test "a picture that comes back into use gets a whole month again" {
  var unused = Unused {}
  for (day, keys) in [(0, 1), (20, 0), (40, 1), (69, 1)] {
    expect unused.sweep(List.filled(keys, Text("map")), Moment.epoch() + 24h * day).is_empty()
  }

  expect unused.sweep(["map"], Moment.epoch() + 24h * 70) == ["map"]
}
