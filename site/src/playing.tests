// The steps that page tests share. Places on the map are in meters.
import test_tabs { BrowserTab, TestColor, css, open_blank_tab, wait }

pub const page: Text = css("html")
pub const map_canvas: Text = css("#map")
pub const number_field = "Wreck number"

// These are the shop's buttons, since the same offer may also be beside the map or the contact.
pub const towing_offer: Text = css(".shop button", text: "Buy 200 m for 1,000")
pub const dive_offer: Text = css(".shop button", text: "Buy a dive for 2,500")

// On a chart, these are the colors of a find and of a chest that was missed.
pub const medal = (0xf0, 0xb9, 0x3a)
pub const red_cross = (0xa5, 0x30, 0x1f)

// Opens the page at a low frame rate, so that whole passes are quick to sweep. `saved` is what an
// earlier visit left.
pub fn open_game(
  saved: Str? = none,
  window: (Int, Int)? = none,
  has_touch: Bool = false,
) -> BrowserTab {
  tab = open_blank_tab()
  if has_touch { tab.add_touch_screen() }
  if window is some((width, height)) { tab.resize(width, height) }
  if saved is not none { tab.store(:local, "logbook", saved) }
  tab.set_frame_rate(10)
  tab.visit("/")
  tab
}

pub fn open_phone(width: Int, height: Int, saved: Str? = none) -> BrowserTab {
  open_game(saved: saved, window: (width, height), has_touch: true)
}

// No pass takes longer than this.
pub fn finish_towing() { wait(6s) }

fn pixels_per_meter(tab: BrowserTab) -> F64 { tab.bounding_box(map_canvas).width / 240.0 }

pub fn map_color(tab: BrowserTab, x: F64, y: F64) -> TestColor {
  tab.color_at(map_canvas, x * pixels_per_meter(tab), y * pixels_per_meter(tab))
}

// The sea is blue until the sonar paints it amber.
pub fn is_swept(tab: BrowserTab, x: F64, y: F64) -> Bool {
  color = map_color(tab, x, y)
  color.r > color.b
}

pub fn point_at(tab: BrowserTab, x: F64, y: F64) {
  tab.point_at(map_canvas, x * pixels_per_meter(tab), y * pixels_per_meter(tab))
}

// Drags across the map, and leaves the button held down.
pub fn plot(tab: BrowserTab, x1: F64, y1: F64, x2: F64, y2: F64) {
  point_at(tab, x1, y1)
  tab.pointer_down()
  point_at(tab, x2, y2)
}

pub fn tow(tab: BrowserTab, x1: F64, y1: F64, x2: F64, y2: F64) {
  plot(tab, x1, y1, x2, y2)
  tab.pointer_up()
  finish_towing()
}

pub fn text_of(tab: BrowserTab, selector: Str) -> Text { tab.texts(css(selector)).join(" | ") }

pub fn pick(tab: BrowserTab, x: F64, y: F64) {
  point_at(tab, x, y)
  tab.pointer_down()
  tab.pointer_up()
}

// Whether the close-up's dotted line is in shadow, this far from its left.
pub fn is_dark(tab: BrowserTab, meters: F64) -> Bool {
  box = tab.bounding_box(css(".close-up"))
  tab.color_at(css(".close-up canvas"), meters / 14.0 * box.width, box.height / 2.0).r < 15
}

// Drags the ruler between two places, in meters from the left of the close-up, which is 14 m wide.
// It leaves the button held down.
pub fn drag_ruler(tab: BrowserTab, from: F64, to: F64) {
  box = tab.bounding_box(css(".close-up"))
  tab.point_at(css(".close-up"), from / 14.0 * box.width, box.height / 2.0)
  tab.pointer_down()
  tab.point_at(css(".close-up"), to / 14.0 * box.width, box.height / 2.0)
}

pub fn measure(tab: BrowserTab, from: F64, to: F64) {
  drag_ruler(tab, from, to)
  tab.pointer_up()
}

pub fn dive(tab: BrowserTab, x: F64, y: F64) {
  pick(tab, x, y)
  tab.click("Dive on it")
  wait(2s)
  tab.click("Back aboard")
}

// Gives up the dives that are left.
pub fn draw_chart(tab: BrowserTab) {
  tab.click("Draw the chart")
  tab.click("End the search")
}

// Ends the search, and goes to the next wreck.
pub fn sail_on(tab: BrowserTab) {
  draw_chart(tab)
  tab.click("Sail to the next wreck")
}

pub fn sail_to(tab: BrowserTab, typed: Str) {
  tab.type(number_field, typed)
  tab.click("Sail there")
}

// The wreck's name, the gauges and the gold on the manifest.
pub fn wreck_summary(tab: BrowserTab) -> Text { text_of(tab, "#ship, .gauges dd, .prize small") }

// Checks that a trip to this wreck is refused, and saves nothing.
pub fn expect_closed(tab: BrowserTab, site: Int) {
  saved = tab.stored(:local, "logbook")
  sail_to(tab, "{site}")
  expect tab.stored(:local, "logbook") == saved
  expect text_of(tab, "#trip-refusal") == "You have already charted wreck {site}."
}

// Draws the charts of this many wrecks in turn, and stays at the last one's ending.
pub fn draw_charts(tab: BrowserTab, count: Int) {
  for _ in 1..count { sail_on(tab) }
  draw_chart(tab)
}

// The first column of the atlas, which has to be open.
pub fn atlas_wrecks(tab: BrowserTab) -> List<Text> {
  tab.texts(css(".wrecks tbody tr > :first-child"))
}

// The browser encodes a picture in real time, so no wait on the test's clock is sure to do.
pub fn wait_for_download(tab: BrowserTab) {
  while tab.downloads().is_empty() { wait(100ms) }
}

// A chart is 1,360 wide, and has the seabed at 5 to the meter from (80, 120).
pub fn chart_color(tab: BrowserTab, chart: Str, x: F64, y: F64) -> (Int, Int, Int) {
  scale = tab.bounding_box(css(chart)).width / 1360.0
  color = tab.color_at(css(chart), (80.0 + 5.0 * x) * scale, (120.0 + 5.0 * y) * scale)
  (color.r, color.g, color.b)
}

pub fn scrolled(tab: BrowserTab) -> F64 { -tab.bounding_box(page).y }

// Turns the wheel over the gauges, which are always in view.
pub fn scroll_to(tab: BrowserTab, top: F64) {
  tab.scroll_by(css(".gauges"), 0.0, top - scrolled(tab))
}
