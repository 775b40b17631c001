// The steps that page tests share. Places on the map are in meters.
import test_tabs { BrowserTab, TestColor, css, open_blank_tab, wait }

pub const map_canvas: Text = css("#map")

// Opens the page at a low frame rate, so that whole passes are quick to sweep. `saved` is a logbook
// that an earlier visit left.
pub fn open_game(saved: Str? = none) -> BrowserTab {
  tab = open_blank_tab()
  if saved is not none { tab.store(:local, "logbook", saved) }
  tab.set_frame_rate(10)
  tab.visit("/")
  tab
}

// No pass takes longer than this.
pub fn finish_towing() { wait(6s) }

fn pixels_per_meter(tab: BrowserTab) -> F64 { tab.bounding_box(map_canvas).width / 240.0 }

pub fn map_color(tab: BrowserTab, x: F64, y: F64) -> TestColor {
  tab.color_at(map_canvas, x * pixels_per_meter(tab), y * pixels_per_meter(tab))
}

// The sea is blue until the sonar paints it amber.
pub fn is_swept(tab: BrowserTab, x: F64, y: F64) -> Bool {
  color = map_color(tab, x, y)
  color.r > color.b
}

pub fn point_at(tab: BrowserTab, x: F64, y: F64) {
  tab.point_at(map_canvas, x * pixels_per_meter(tab), y * pixels_per_meter(tab))
}

// Drags across the map, and leaves the button held down.
pub fn plot(tab: BrowserTab, x1: F64, y1: F64, x2: F64, y2: F64) {
  point_at(tab, x1, y1)
  tab.pointer_down()
  point_at(tab, x2, y2)
}

pub fn tow(tab: BrowserTab, x1: F64, y1: F64, x2: F64, y2: F64) {
  plot(tab, x1, y1, x2, y2)
  tab.pointer_up()
  finish_towing()
}

pub fn text_of(tab: BrowserTab, selector: Str) -> Text { tab.texts(css(selector)).join(" | ") }

pub fn pick(tab: BrowserTab, x: F64, y: F64) {
  point_at(tab, x, y)
  tab.pointer_down()
  tab.pointer_up()
}

// Drags the ruler between two places, in meters from the left of the close-up, which is 14 m wide.
// It leaves the button held down.
pub fn drag_ruler(tab: BrowserTab, from: F64, to: F64) {
  box = tab.bounding_box(css(".close-up"))
  tab.point_at(css(".close-up"), from / 14.0 * box.width, box.height / 2.0)
  tab.pointer_down()
  tab.point_at(css(".close-up"), to / 14.0 * box.width, box.height / 2.0)
}

pub fn measure(tab: BrowserTab, from: F64, to: F64) {
  drag_ruler(tab, from, to)
  tab.pointer_up()
}

pub fn dive(tab: BrowserTab, x: F64, y: F64) {
  pick(tab, x, y)
  tab.click("Dive on it")
  wait(2s)
  tab.click("Back aboard")
}

// A saved voyage that has just reached wreck 2. There are gold chests at (91, 117), (97, 115) and
// (103, 115).
pub fn on_second_wreck(purse: Int) -> Text {
  `{"purse":`
    + "{purse}"
    + `,"log":{"site":2,"is_original":false,`
    + `"passes":[{"from":{"x":15,"y":115},"to":{"x":135,"y":25},"tow":"low"}]}}`
}

// Gives up the dives that are left, and goes to the next wreck.
pub fn sail_on(tab: BrowserTab) {
  for label in ["Draw the chart", "End the search", "Sail to the next wreck"] { tab.click(label) }
}

// A chart is 1,360 wide, and has the seabed at 5 to the meter from (80, 120).
pub fn chart_color(tab: BrowserTab, chart: Str, x: F64, y: F64) -> (Int, Int, Int) {
  scale = tab.bounding_box(css(chart)).width / 1360.0
  color = tab.color_at(css(chart), (80.0 + 5.0 * x) * scale, (120.0 + 5.0 * y) * scale)
  (color.r, color.g, color.b)
}
