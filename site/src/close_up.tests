import test_tabs { BrowserTab, css, wait }
import ./helpers { line }
import ./playing {
  drag_ruler, finish_towing, is_dark, measure, open_game, pick, plot, text_of, tow,
}
import ./saves { save_of }

with test_tabs

const invitation = "Drag along the dotted line, from the start of the shadow to its tip."

const refusal =
  "That isn't this contact's shadow. Lay the ruler again, or tow past from another side."

// This studies a gold chest from 15 m off, so the picture begins 12 m from the sonar.
fn open_chest() -> BrowserTab {
  tab = open_game()
  tow(tab, 125.0, 95.0, 155.0, 95.0)
  pick(tab, 139.0, 80.0)
  tab
}

// This picture of silver begins 15 m from the sonar, and its shadow runs from 3.7 m to 5.8 m.
fn open_silver() -> BrowserTab {
  tab = open_game()
  tow(tab, 110.0, 110.0, 155.0, 110.0)
  pick(tab, 139.0, 92.0)
  tab
}

// 4.9 m × 3.6 ÷ 19.6 is 0.9 m.
test "the ruler, laid over the shadow that's drawn, gives the chest's height" {
  tab = open_chest()
  expect text_of(tab, "#reading") == invitation
  expect [3.8, 4.2, 7.3, 7.9].map(meters => is_dark(tab, meters)) == [false, true, true, false]
  measure(tab, 7.6, 4.0)
  expect text_of(tab, "#reading") == "A shadow of 3.6 m, so it stands 0.9 m tall"
  expect text_of(tab, "#altitude, #tip") == "4.9 m up | 19.6 m out"
}

test "a reading outlasts a stray click, an interrupted drag and a look at another contact" {
  tab = open_chest()
  measure(tab, 4.0, 7.6)
  measure(tab, 9.0, 9.0)
  tab.finger_down(css(".close-up"), 20.0, 60.0)
  tab.finger_move(css(".close-up"), 200.0, 60.0)
  tab.cancel_touch()
  expect text_of(tab, "#reading strong") == "0.9 m tall"
  pick(tab, 132.0, 100.0)
  expect text_of(tab, "#reading") == invitation
  pick(tab, 139.0, 80.0)
  expect text_of(tab, "#reading strong") == "0.9 m tall"
}

test "the ruler can be set by its sliders, and is kept after a reload" {
  tab = open_chest()
  tab.type("Tip of the shadow", "2000")
  tab.type("Start of the shadow", "1500")
  tab.reload()
  finish_towing()
  pick(tab, 139.0, 80.0)
  expect text_of(tab, "#reading") == "A shadow of 5.0 m, so it stands 1.2 m tall"
}

// This picture begins at 22 m, and the sonar reaches 28.
test "the ruler stops at the edge of the sonar's reach, and then gives only a least height" {
  tab = open_game()
  tow(tab, 125.0, 105.0, 155.0, 105.0)
  pick(tab, 139.0, 80.0)
  measure(tab, 4.0, 12.0)
  expect text_of(tab, "#reading") == "A shadow of 2.0 m, so it stands at least 0.3 m tall"
}

test "a reading belongs to the pass that it was taken from" {
  tab = open_chest()
  measure(tab, 4.0, 7.6)
  tow(tab, 149.0, 90.0, 149.0, 70.0)
  expect text_of(tab, "#reading") == invitation
  expect text_of(tab, ".contacts tbody tr") == "1 0.9 m – –"
  tab.click("Pass 2 · 090°")
  expect text_of(tab, "#reading strong") == "0.9 m tall"
}

// The bell is 9 m off, so this picture begins at 6 m.
test "close to a high tow's track, the close-up and the table both give only a least height" {
  tab = open_game()
  tab.click("High and wide")
  tow(tab, 110.0, 81.0, 140.0, 81.0)
  pick(tab, 125.0, 72.0)
  expect [3.7, 3.9, 4.9, 5.1].map(meters => is_dark(tab, meters)) == [false, true, true, false]
  measure(tab, 3.8, 5.0)
  expect text_of(tab, "#reading") == "A shadow of 1.2 m, so it stands at least 0.8 m tall"
  expect text_of(tab, ".contacts tbody tr") == "1 at least 0.8 m – –"
}

test "a shadow of only 30 cm can still be dragged over" {
  tab = open_chest()
  measure(tab, 4.0, 4.3)
  expect text_of(tab, "#reading") == "A shadow of 0.3 m, so it stands 0.1 m tall"
}

test "no click, tap or pinch on a close-up changes the logbook, wherever it lands" {
  set_time_limit(120s)
  tab = open_chest()
  measure(tab, 4.0, 7.6)
  (picture, logged) = (css(".close-up"), tab.stored(:local, "logbook"))
  gesture = each("click", "tap", "pinch")
  for x in [10.0, 110.0, 190.0, 280.0] {
    for slip in [-3.0, 1.0, 3.0] {
      if gesture == "click" {
        tab.point_at(picture, x, 60.0)
        tab.pointer_down()
        tab.point_at(picture, x + slip, 60.0)
        tab.pointer_up()
      } else {
        tab.finger_down(picture, x, 60.0)
        if gesture == "pinch" {
          tab.finger_down(picture, x + 20.0, 60.0, finger: 2)
          tab.finger_move(picture, x + 60.0, 60.0, finger: 2)
          tab.finger_up(finger: 2)
        }

        tab.finger_move(picture, x + 2.0 * slip, 60.0)
        tab.finger_up()
      }

      expect text_of(tab, "#reading strong") == "0.9 m tall"
      expect tab.stored(:local, "logbook") == logged
    }
  }
}

test "measuring on a second pass keeps the reading on the first, even after a reload" {
  set_time_limit(120s)
  tab = open_chest()
  measure(tab, 4.0, 7.6)
  tow(tab, 125.0, 105.0, 155.0, 105.0)
  measure(tab, 4.0, 12.0)
  tab.reload()
  finish_towing()
  pick(tab, 139.0, 80.0)
  expect text_of(tab, "#reading strong") == "at least 0.3 m tall"
  tab.click("Pass 2 · 090°")
  expect text_of(tab, "#reading strong") == "0.9 m tall"
}

test "a pass that reaches a contact in the middle of a drag doesn't take the ruler away" {
  tab = open_chest()
  plot(tab, 149.0, 110.0, 149.0, 70.0)
  tab.pointer_up()
  drag_ruler(tab, 4.0, 7.6)
  finish_towing()
  tab.pointer_up()
  expect text_of(tab, "#reading strong") == "0.9 m tall"
}

// The passes are swept again after a reload, so they arrive just as they do when they're towed.
test "once the ruler is in use, by any means, its close-up stays while later passes arrive" {
  set_time_limit(120s)
  var log = logbook.Logbook(1)
  expect log.tow(line(135.0, 95.0, 145.0, 95.0)) and log.tow(line(149.0, 140.0, 149.0, 75.0))
  log.mark(9)
  if each(false, true) { log.measure(9, Reading { pass: 1, start: 1100, tip: 1300 }) }
  tab = open_game(saved: save_of(log))
  wait(500ms)
  tab.click("Study contact 1")
  each(
    drag_ruler(tab, 4.0, 4.0),
    tab.finger_down(css(".close-up"), 110.0, 60.0),
    tab.press_in("Tip of the shadow", "right"),
  )

  expect text_of(tab, "[role=tab]") == "Pass 1 · 090°"
  finish_towing()
  expect text_of(tab, "[role=tab]") == "Pass 1 · 090° | Pass 2 · 000°"
  expect text_of(tab, "[role=tab][aria-selected=true]") == "Pass 1 · 090°"
  tab.press_in("Pass 2 · 000°", "enter")
  expect tab.is_visible("◂ sonar, 10 m")
}

// Only the stock's shadow reaches halfway across the picture. 5.0 m × 4.4 ÷ 16.8 is 1.3 m.
test "the dotted line and the ruler run along the shadow of an anchor's stock" {
  tab = open_game()
  tow(tab, 125.0, 104.0, 155.0, 104.0)
  pick(tab, 138.0, 116.0)
  measure(tab, 3.4, 7.8)
  expect text_of(tab, "#reading strong") == "1.3 m tall"
  picture = tab.bounding_box(css(".close-up"))
  for mark in [".guide", ".ruler"] {
    box = tab.bounding_box(css(mark))
    y = box.y + box.height / 2.0 - picture.y
    expect tab.color_at(css(".close-up canvas"), picture.width / 2.0, y).r < 15
  }
}

test "a ruler on bare sand gives no height and isn't saved, but a sloppy one on the shadow counts" {
  tab = open_silver()
  logged = tab.stored(:local, "logbook")
  measure(tab, 6.0, 10.6)
  expect text_of(tab, "#reading") == refusal
  expect text_of(tab, ".contacts tbody tr") == "1 – 42 m –"
  expect tab.count(css("svg .thing")) == 0
  expect tab.stored(:local, "logbook") == logged

  measure(tab, 3.7, 5.8)
  expect text_of(tab, "#reading") == "A shadow of 2.1 m, so it stands 0.5 m tall"
  expect tab.count(css("svg .thing")) == 1
  measure(tab, 3.4, 6.1)
  expect text_of(tab, "#reading") == "A shadow of 2.7 m, so it stands 0.6 m tall"
}

// In centimeters from beneath the sonar.
fn sliders(tab: BrowserTab) -> Text {
  "{tab.value("Start of the shadow")} to {tab.value("Tip of the shadow")}"
}

test "a ruler that doesn't count stays where it's laid, and the reading before it stays saved" {
  set_time_limit(120s)
  tab = open_silver()
  measure(tab, 3.7, 5.8)
  measure(tab, 6.0, 10.6)

  // Neither a stray click nor another change to the logbook moves it.
  measure(tab, 2.0, 2.0)
  tow(tab, 10.0, 10.0, 30.0, 10.0)
  expect text_of(tab, "#reading") == refusal and sliders(tab) == "2100 to 2560"
  expect text_of(tab, ".contacts tbody tr") == "1 0.5 m 42 m –"
  tab.reload()
  finish_towing()
  pick(tab, 139.0, 92.0)
  expect text_of(tab, "#reading strong") == "0.5 m tall" and sliders(tab) == "1870 to 2080"
}

// Where the middle of a slider's thumb is. It's 16 pixels wide, and travels inside the slider's
// box.
fn thumb_x(tab: BrowserTab, slider: Str) -> F64 {
  texts = [tab.attribute(slider, "min"), tab.value(slider), tab.attribute(slider, "max")]
  [low, value, high] = texts.filter_map(it => it?.to_float()) else panic("a slider has all three")
  box = tab.bounding_box(slider)
  box.x + 8.0 + if low == high { 0.0 } else { (box.width - 16.0) * (value - low) / (high - low) }
}

// How many pixels the further thumb is from its end of the ruler.
fn misalignment(tab: BrowserTab) -> F64 {
  box = tab.bounding_box(css(".ruler"))
  max(
    (thumb_x(tab, "Start of the shadow") - box.x).abs(),
    (thumb_x(tab, "Tip of the shadow") - box.x - box.width).abs(),
  )
}

fn walk(tab: BrowserTab, slider: Str, to: Int) {
  var at = tab.value(slider).to_int() else panic("a slider holds a number")
  while at != to {
    tab.press_in(slider, if at < to { "right" } else { "left" })
    at += if at < to { notch } else { -notch }
    expect tab.value(slider) == "{at}"
  }
}

test "the keys walk the sliders through places that don't count, and neither springs back" {
  set_time_limit(120s)
  tab = open_silver()
  walk(tab, "Tip of the shadow", 1870)
  expect text_of(tab, "#reading") == refusal
  walk(tab, "Start of the shadow", 1870)
  expect text_of(tab, "#reading") == invitation and sliders(tab) == "1870 to 1870"
  expect text_of(tab, ".contacts tbody tr") == "1 – 42 m –"
  walk(tab, "Tip of the shadow", 2080)
  expect text_of(tab, "#reading") == "A shadow of 2.1 m, so it stands 0.5 m tall"
  expect text_of(tab, ".contacts tbody tr") == "1 0.5 m 42 m –"
  expect misalignment(tab) <= 2.0
}

// From 25 m off, the sonar's reach ends 6 m into the picture, and so does the slider.
test "each thumb is under its end of the ruler, wherever that is, on a phone or a desktop" {
  set_time_limit(180s)
  tab = open_game()
  y = each(95.0, 105.0)
  tow(tab, 125.0, y, 155.0, y)
  pick(tab, 139.0, 80.0)
  for width in [320, 390, 1280, 1920] {
    tab.resize(width, 1100)
    for (from, to) in [(0.02, 13.98), (1.0, 1.5), (4.0, 7.6)] {
      measure(tab, from, to)
      expect misalignment(tab) <= 2.0
    }
  }
}

// A notch is under 3 pixels, so the thumbs of the shorter ruler overlap.
test "either thumb can be dragged, even if they overlap or the other one has the focus" {
  set_time_limit(180s)
  tab = open_chest()
  scale = tab.bounding_box(css(".close-up")).width / 14.0
  (tip, from, to, moved) = each(
    (4.3, 4.1, 2.1, "1410 to 1630"),
    (4.3, 4.2, 6.2, "1600 to 1820"),
    (7.6, 4.0, 2.0, "1400 to 1960"),
    (7.6, 7.6, 9.6, "1600 to 2160"),
  )

  measure(tab, 4.0, tip)
  tab.focus(if to < from { "Tip of the shadow" } else { "Start of the shadow" })
  tab.point_at(css(".thumbs"), from * scale, 12.0)
  tab.pointer_down()
  tab.point_at(css(".thumbs"), to * scale, 12.0)
  tab.pointer_up()
  expect sliders(tab) == moved
}

test "a close-up and its table follow the ruler that's laid in another tab" {
  set_time_limit(120s)
  (first, second) = (open_chest(), open_game())
  finish_towing()
  pick(second, 139.0, 80.0)
  measure(first, 4.0, 7.6)
  expect text_of(second, "#reading strong") == "0.9 m tall"
  measure(first, 4.0, 9.0)
  expect text_of(second, "#reading") == "A shadow of 5.0 m, so it stands 1.2 m tall"
  expect text_of(second, ".contacts tbody tr") == "1 1.2 m – –"
}
