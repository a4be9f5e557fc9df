import test_tabs { becomes_true, open_tab, wait }
import ../rules/route { Route }
import ./fixtures { enter, open_with, short_route }

with test_tabs

test "there's nothing to export from an empty map" {
  expect open_with(Route()).is_disabled("Export video")
}

// A step of a page test waits for the encoder, so test/video.mjs does the whole export in real
// time.
test "an export waits for the landscape, and saves nothing if it's canceled" {
  tab = open_with(short_route())
  wait(1s)
  enter(tab, "Height of stop 2", "900")
  tab.click("Export video")
  expect tab.is_visible("Making the video")
  tab.click("Cancel")
  wait(2s)
  expect tab.downloads().is_empty() and not tab.is_visible("Making the video")
}
