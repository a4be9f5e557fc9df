// What the page tests share.
import json
import test_tabs { BrowserTab, css, open_blank_tab, role, wait }
import ../rules/library { Library }
import ../rules/route { Place, Route }
import ../rules/routes { point, route_through }
import ../rules/trek { Trek }

// Ten pixels are a kilometer. Day 1 has a leg of 20 km, and day 2 has legs of 20 and 60.
pub fn short_route() -> Route {
  var route = route_through([(100, 300), (300, 300), (500, 300), (1100, 300)])
  route.describe(point(100, 300), Place { name: "Inn", height: 1000, kind: :village })
  route.describe(point(300, 300), Place { name: "Meadow", height: 1800 })
  route.describe(point(500, 300), Place { name: "Col", height: 3000, kind: :pass })
  route.describe(point(1100, 300), Place { name: "Tarn", height: 2200 })
  route.set_day(3, 2)
  route
}

pub fn open_with(route: Route) -> BrowserTab {
  trek = Trek { id: "short", title: "Over the Col", route, map_width: 128 }
  tab = open_blank_tab()
  tab.store(:local, "treks", json.encode(Library { treks: [trek] }))
  tab.visit("/")
  tab
}

// Each clip's length in frames, as its grip gives it.
pub fn clip_lengths(tab: BrowserTab) -> List<Int> {
  List.filled_by(tab.count(css(".clip")), i => {
    tab.attribute(css(".clip:nth-child({i + 1}) .grip"), "aria-valuenow")?.to_int() else 0
  })
}

pub fn enter(tab: BrowserTab, field: Str, text: Str) {
  tab.type(field, text)
  tab.press("enter")
}

pub fn picture(tab: BrowserTab) -> Text { tab.name_of(css("canvas")) }

// What the table says of each stop, as in "Inn 1000 1".
pub fn itinerary(tab: BrowserTab) -> List<Text> {
  List.filled_by(tab.count(css("input.day")), i => {
    ["Name", "Height", "Day"].map(field => tab.value("{field} of stop {i + 1}")).join(" ")
  })
}

// The color of the preview at a point of the stage.
pub fn color_at(tab: BrowserTab, x: Int, y: Int) -> (Int, Int, Int) {
  scale = tab.bounding_box(css("canvas")).width / 1280.0
  color = tab.color_at(css("canvas"), F64(x) * scale, F64(y) * scale)
  (color.r, color.g, color.b)
}

pub fn pick(tab: BrowserTab, item: Str) {
  tab.click("Treks")
  tab.click(css("[role^=menuitem]", text: item))
}

pub fn titles(tab: BrowserTab) -> List<Text> {
  tab.click("Treks")
  found = tab.texts(role(:menuitemradio))
  tab.press("escape")
  found
}

pub fn saved_file(tab: BrowserTab) -> Text {
  pick(tab, "Save as a file")
  wait(2s)
  (tab.downloads().last() else panic("a file was saved")).text()
}
