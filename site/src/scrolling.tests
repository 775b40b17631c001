// A touch that scrolls the page, or misses the map, doesn't change the voyage.
import random
import test_tabs { BrowserTab, css, wait }
import ./helpers { line }
import ./logbook { Logbook, Reading }
import ./playing { finish_towing, map_canvas, open_phone, page, scroll_to, scrolled, text_of }
import ./saves { save_of }

with test_tabs

const close_up: Text = css(".close-up")

// Slides a finger from a pixel of the window, by this far to the right and down.
fn swipe(tab: BrowserTab, x: F64, y: F64, right: F64, down: F64) {
  top = scrolled(tab)
  tab.finger_down(page, x, top + y)
  tab.finger_move(page, x + right, top + y + down)
  tab.finger_up()
}

// She measures the chest at (139, 80) by touch, and the ruler runs from 16.2 m to 19.6 m.
fn measure_chest() -> BrowserTab {
  tab = open_phone(390, 800)
  sea = tab.bounding_box(map_canvas)
  scale = sea.width / 240.0
  swipe(tab, sea.x + 125.0 * scale, sea.y + 95.0 * scale, 30.0 * scale, 0.0)
  finish_towing()
  tab.finger_down(map_canvas, 139.0 * scale, 80.0 * scale)
  tab.finger_up()
  box = tab.bounding_box(close_up)
  swipe(tab, box.x + 0.3 * box.width, box.y + box.height / 2.0, 0.245 * box.width, 0.0)
  tab
}

fn ruler(tab: BrowserTab) -> Text {
  "{tab.value("Start of the shadow")} to {tab.value("Tip of the shadow")}: "
    + text_of(tab, "#reading strong, .contacts tbody tr")
}

const well_laid = "1620 to 1960: 0.9 m tall | 1 0.9 m – –"

fn track_y(tab: BrowserTab) -> F64 {
  box = tab.bounding_box(css(".thumbs"))
  box.y + box.height / 2.0
}

test "a swipe that scrolls from the ruler's slider leaves the reading, and a thumb still measures" {
  set_time_limit(180s)
  tab = measure_chest()
  expect ruler(tab) == well_laid
  laid = tab.bounding_box(css(".ruler"))
  for x in [60.0, 160.0, 250.0, laid.x, laid.x + laid.width] {
    swipe(tab, x, track_y(tab), 0.0, -200.0)
    expect scrolled(tab) > 100.0
    expect ruler(tab) == well_laid
    scroll_to(tab, 0.0)
  }

  tab.reload()
  finish_towing()
  tab.tap("Study contact 1")
  scroll_to(tab, 0.0)
  expect ruler(tab) == well_laid
  swipe(tab, laid.x + laid.width, track_y(tab), 45.0, 0.0)
  expect ruler(tab) == "1620 to 2160: 1.2 m tall | 1 1.2 m – –"
}

// A test's page doesn't coast after a swipe, so the wheel moves it just before the finger lands.
test "a finger that stops the page on the slider doesn't measure, but a tap or a drag does" {
  set_time_limit(180s)
  tab = measure_chest()
  tip = tab.bounding_box(css(".ruler")).x + tab.bounding_box(css(".ruler")).width
  scroll_to(tab, 100.0)
  swipe(tab, 250.0, track_y(tab), 0.0, 0.0)
  expect ruler(tab) == well_laid

  scroll_to(tab, 150.0)
  swipe(tab, tip, track_y(tab), 45.0, 0.0)
  expect ruler(tab) == "1620 to 2160: 1.2 m tall | 1 1.2 m – –"
  wait(1s)
  swipe(tab, tip, track_y(tab), 0.0, 0.0)
  expect ruler(tab) == well_laid
}

// The chest has a reading on each of two passes. Even saving the first again would show, since it
// isn't the latest.
fn two_readings() -> Text {
  var log = Logbook(1)
  expect log.tow(line(135.0, 95.0, 145.0, 95.0)) and log.tow(line(149.0, 85.0, 149.0, 75.0))
  log.mark(9)
  log.measure(9, Reading { pass: 0, start: 1620, tip: 1960 })
  log.measure(9, Reading { pass: 1, start: 2000, tip: 2100 })
  save_of(log)
}

// How far a swipe goes sideways for each pixel up. The last is only just steep enough to scroll.
const slants = [0.0, 0.5, 0.9, 0.99]

test "wherever a swipe starts, and however it slants, it changes nothing if the page scrolls" {
  set_time_limit(400s)
  tab = open_phone(390, 500, saved: two_readings())
  wait(2s)
  tab.tap("Study contact 1")
  tab.tap("Pass 1 · 090°")
  expect ruler(tab) == well_laid

  // The map is left out, since a swipe on it tows and doesn't scroll.
  controls = tab.bounding_boxes(css("button, input, .close-up, .contacts tbody tr"))
  top = scrolled(tab)
  var rng = random.new(1)
  for box in controls + tab.bounding_boxes(css("input")).flat_map(it => List.filled(8, it)) {
    (x, y) = (box.x + rng.float() * box.width, top + box.y + rng.float() * box.height)
    scroll_to(tab, y - 300.0)
    before = scrolled(tab)
    inward = if x < 195.0 { 60.0 } else { -60.0 }
    swipe(tab, x, y - before, slants[rng.below(slants.size)] * inward, -60.0)
    expect scrolled(tab) > before
    expect ruler(tab) == well_laid and tab.stored(:local, "logbook") == two_readings()
  }

  tab.press_in("Tip of the shadow", "right")
  expect tab.stored(:local, "logbook")?.contains(`"start":1620,"tip":1970`) == true
}

// Swipes up from the middle of the space to the left of the map, until this is in the window.
fn reach(tab: BrowserTab, label: Str, window_height: F64) {
  while tab.bounding_box(label).y + tab.bounding_box(label).height > window_height {
    before = scrolled(tab)
    swipe(tab, tab.bounding_box(map_canvas).x / 2.0, window_height - 30.0, 0.0, -200.0)
    expect scrolled(tab) > before and text_of(tab, "#towing-left") == "1,050 m"
  }
}

test "on a phone held sideways, she scrolls beside the map to reach the controls" {
  set_time_limit(120s)
  (width, height) = each((844, 390), (667, 375))
  tab = open_phone(width, height)
  finish_towing()
  for label in ["Pan", "Next echo"] {
    reach(tab, label, F64(height))
    tab.tap(label)
  }

  expect tab.bounding_box(map_canvas).height <= F64(height)
  expect text_of(tab, "#towing-left, #studied") == "1,050 m | Contact 1"
}

test "no touch that starts outside the map tows, from any side and however close" {
  set_time_limit(400s)
  (width, height) = each((390, 800), (667, 375), (1280, 800))
  tab = open_phone(width, height)
  start = if height < 400 { 60.0 } else { 0.0 }
  var rng = random.new(1)
  for gap in [1.0, 4.0, 8.0, 14.0] {
    for side in 0..4 {
      // The map's lower edge has to be scrolled to in a low window.
      scroll_to(tab, if side == 3 { start * 3.0 } else { start })
      sea = tab.bounding_box(map_canvas)
      (x, y) = (sea.x + sea.width * rng.float(), sea.y + 50.0 + 150.0 * rng.float())
      match side {
        0 => swipe(tab, sea.x - gap, y, 80.0, -40.0)
        1 => swipe(tab, sea.x + sea.width + gap, y, -80.0, -40.0)
        2 => swipe(tab, x, sea.y - gap, 0.0, 80.0)
        else => swipe(tab, x, sea.y + sea.height + gap, 0.0, -80.0)
      }

      expect tab.stored(:local, "logbook") is none
    }
  }

  sea = tab.bounding_box(map_canvas)
  swipe(tab, sea.x + 1.0, sea.y + sea.height - 30.0, sea.width / 4.0, 0.0)
  expect text_of(tab, "#towing-left") == "990 m"
}
