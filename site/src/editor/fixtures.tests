// What the page tests share.
import json
import test_tabs { BrowserTab, becomes_true, css, open_blank_tab, role, wait }
import ../rules/older_page { OldLibrary }
import ../rules/route { Place, Route }
import ../rules/route_fixtures { point, route_through }
import ../rules/trek { Trek }

// Ten pixels are a kilometer. Day 1 has a leg of 20 km, and day 2 has legs of 20 and 60.
pub fn short_route() -> Route {
  var route = route_through([(100, 300), (300, 300), (500, 300), (1100, 300)])
  route.describe(point(100, 300), Place { name: "Inn", height: 1000, kind: :village })
  route.describe(point(300, 300), Place { name: "Meadow", height: 1800 })
  route.describe(point(500, 300), Place { name: "Col", height: 3000, kind: :pass })
  route.describe(point(1100, 300), Place { name: "Tarn", height: 2200 })
  route.set_day(3, 2)
  route
}

// Opens the page with just this trek. It comes as an older page's text, which a test can store
// before the first visit, and which keeps the sample away. This page's own records can only be
// stored once it's open, and would take a reload.
pub fn open_with(route: Route) -> BrowserTab {
  open_after_older_page(older_text([
    Trek { id: "short", title: "Over the Col", route, map_width: 128 },
  ]))
}

pub fn older_text(treks: [Trek]) -> Text { json.encode(OldLibrary { treks }) }

// Opens the page where an older version has kept this text, and a blue picture for each key.
pub fn open_after_older_page(text: Str, pictures: [Str] = []) -> BrowserTab {
  tab = open_blank_tab()
  if not pictures.is_empty() { tab.visit("/") }
  for key in pictures { tab.store_file(key, striped_picture(red_rows: 0)) }
  tab.store(:local, "treks", text)
  tab.visit("/")
  tab
}

// Andes has a picture, a first height of 1,800, and a first clip that's held at 3 seconds.
pub fn three_treks() -> List<Trek> {
  var route = route_through([(100, 300), (600, 200)])
  route.describe(point(100, 300), Place { name: "Cusco", height: 1800 })
  route.hold_pause(0, 90)
  plain = route_through([(100, 100), (400, 400)])
  [
    Trek { id: "c", title: "Alps", route: plain },
    Trek { id: "a", title: "Andes", route, picture: "map andes" },
    Trek { id: "b", title: "Atlas", route: plain },
  ]
}

// Each clip's length in frames, as its grip gives it.
pub fn clip_lengths(tab: BrowserTab) -> List<Int> {
  List.filled_by(tab.count(css(".clip")), i => {
    tab.attribute(css(".clip:nth-child({i + 1}) .grip"), "aria-valuenow")?.to_int() else 0
  })
}

pub fn enter(tab: BrowserTab, field: Str, text: Str) {
  tab.type(field, text)
  tab.press("enter")
}

pub fn picture(tab: BrowserTab) -> Text { tab.name_of(css("canvas")) }

// What the table says of each stop, as in "Inn 1000 1".
pub fn itinerary(tab: BrowserTab) -> List<Text> {
  List.filled_by(tab.count(css("input.day")), i => {
    ["Name", "Height", "Day"].map(field => tab.value("{field} of stop {i + 1}")).join(" ")
  })
}

// The days' colors are written out, so that a slip in the painter's table is caught.
pub const first_day = (0xe4, 0x43, 0x2d)
pub const second_day = (0xf2, 0x9a, 0x0e)
pub const third_day = (0x25, 0x83, 0xe0)

// The color of the preview at a point of the stage.
pub fn color_at(tab: BrowserTab, x: Int, y: Int) -> (Int, Int, Int) {
  scale = tab.bounding_box(css("canvas")).width / 1280.0
  color = tab.color_at(css("canvas"), F64(x) * scale, F64(y) * scale)
  (color.r, color.g, color.b)
}

pub fn pick(tab: BrowserTab, item: Str) {
  tab.click("Treks")
  tab.click(css("[role^=menuitem]", text: item))
}

pub fn titles(tab: BrowserTab) -> List<Text> {
  tab.click("Treks")
  found = tab.texts(role(:menuitemradio))
  tab.press("escape")
  found
}

pub fn saved_file(tab: BrowserTab) -> Text {
  pick(tab, "Save as a file")
  wait(2s)
  (tab.downloads().last() else panic("a file was saved")).text()
}

pub fn open_file(tab: BrowserTab, contents: [u8], name: Str = "trek.json") {
  tab.add_file(name, "application/json", contents)
  tab.type(css("header input[type=file]"), name)
  wait(100ms)
}

pub fn delete(tab: BrowserTab, title: Str) {
  pick(tab, title)
  pick(tab, "Delete this trek")
  tab.click("Delete")
}

pub const blue = (0, 0, 255)

// A square BMP that's blue across its middle, and red along its top and bottom.
pub fn striped_picture(red_rows: Int = 8) -> List<u8> {
  side = 40
  var bytes = concat(["BM"])
  for word in [54 + side * side * 3, 0, 54, 40, side, side, 0x18_0001, 0, 0, 0, 0, 0, 0] {
    bytes.put_le32(u32(word))
  }

  for row in 0..side {
    for _ in 0..side {
      bytes.extend(if red_rows <= row < side - red_rows { [255, 0, 0] } else { [0, 0, 255] })
    }
  }

  bytes
}

pub fn shows_picture(tab: BrowserTab) -> Bool {
  color_at(tab, 640, 10) == blue and color_at(tab, 640, 560) == blue
}

// This goes as far as the dialog that frames it.
pub fn choose_picture(tab: BrowserTab, bytes: [u8]) {
  tab.click("Trek")
  tab.add_file("map.bmp", "image/bmp", bytes)
  tab.type(css(".settings input[type=file]"), "map.bmp")
  wait(1s)
}

pub fn open_with_picture() -> BrowserTab {
  tab = open_with(short_route())
  choose_picture(tab, striped_picture())
  tab.click("Use this map")
  expect becomes_true(5s, () => shows_picture(tab))
  tab
}

// Presses at the first point and drags through the rest, without letting go.
fn hold(tab: BrowserTab, path: [(Int, Int)]) {
  for i, (x, y) in path {
    tab.point_at("Map", F64(x), F64(y))
    if i == 0 { tab.pointer_down() }
  }
}

pub fn stroke(tab: BrowserTab, path: [(Int, Int)]) {
  hold(tab, path)
  tab.pointer_up()
}

pub fn handles(tab: BrowserTab, kind: Str) -> List<(Int, Int)> { circles(tab, ".handles .{kind}") }

// Where some circles on the map are, to the nearest ten pixels.
pub fn circles(tab: BrowserTab, selector: Str) -> List<(Int, Int)> {
  map = tab.bounding_box("Map")
  if tab.count(css(selector)) == 0 { return [] }
  tab.bounding_boxes(css(selector)).map(
    box => (
      ((box.x + box.width / 2.0 - map.x) * 128.0 / map.width).round().to_int_clamped() * 10,
      ((box.y + box.height / 2.0 - map.y) * 128.0 / map.width).round().to_int_clamped() * 10,
    )
  )
}
