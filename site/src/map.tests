import test_tabs { BrowserTab, wait }
import ./helpers { line }
import ./logbook { Logbook }
import ./playing { finish_towing, is_swept, map_canvas, open_game, plot, text_of, tow }
import ./saves { first_ending, on_wreck, save_of }

with test_tabs

// The pass runs from (15, 115) to (135, 25), and (0.6, 0.8) points to starboard.
test "the boat paints a strip on each side as it arrives" {
  tab = open_game()
  wait(1s)
  expect is_swept(tab, 37.0, 111.0) and not is_swept(tab, 101.0, 63.0)
  finish_towing()
  expect is_swept(tab, 110.0, 75.0) and is_swept(tab, 80.0, 35.0)
  expect not is_swept(tab, 113.0, 79.0) and not is_swept(tab, 77.0, 31.0)
}

test "a drag tows a pass, which costs its length and is still there after a reload" {
  set_time_limit(120s)
  tab = open_game()
  expect text_of(tab, "#towing-left") == "1,050 m"
  tow(tab, 180.0, 100.0, 220.0, 100.0)
  tab.reload()
  finish_towing()
  expect text_of(tab, "#towing-left") == "1,010 m"
  expect is_swept(tab, 200.0, 124.0) and not is_swept(tab, 200.0, 132.0)
}

test "a high tow sweeps a wider strip" {
  tab = open_game()
  tab.click("High and wide")
  tow(tab, 180.0, 100.0, 220.0, 100.0)
  expect is_swept(tab, 200.0, 141.0) and not is_swept(tab, 200.0, 147.0)
}

test "Escape, a slip of the hand, a pan, a pinch and an interrupted touch all cost nothing" {
  set_time_limit(120s)
  tab = open_game()
  plot(tab, 180.0, 100.0, 220.0, 100.0)
  tab.press("escape")
  tab.pointer_up()
  tow(tab, 180.0, 100.0, 183.0, 100.0)

  tab.finger_down(map_canvas, 100.0, 100.0)
  tab.finger_move(map_canvas, 300.0, 100.0)
  tab.cancel_touch()

  tab.finger_down(map_canvas, 100.0, 100.0)
  tab.finger_move(map_canvas, 200.0, 100.0)
  tab.finger_down(map_canvas, 300.0, 100.0, finger: 2)
  tab.finger_move(map_canvas, 400.0, 100.0, finger: 2)
  tab.finger_up(finger: 2)
  tab.finger_up()

  tab.click("Pan")
  tow(tab, 100.0, 100.0, 150.0, 100.0)
  expect text_of(tab, "#towing-left") == "1,050 m"
}

test "zoomed in twice, the same drag tows half as far" {
  tab = open_game()
  tab.click("Zoom in")
  tow(tab, 100.0, 80.0, 200.0, 80.0)
  expect text_of(tab, "#towing-left") == "1,000 m"
}

test "the last pass is cut short where the towing runs out, and then there are no more" {
  tab = open_game()
  for _ in 0..4 { tab.click("Tow a search line") }
  expect text_of(tab, "#towing-left") == "170 m"
  plot(tab, 10.0, 10.0, 230.0, 10.0)
  tab.pointer_up()
  expect text_of(tab, "#towing-left") == "0 m" and tab.is_disabled("Tow a search line")
  plot(tab, 10.0, 20.0, 230.0, 20.0)
  tab.pointer_up()
  expect tab.is_visible("There's no towing left. Choose your dives from what you've seen.")
  expect tab.name_of(map_canvas) == "Sonar mosaic of 6 passes"
}

test "if the saved logbook is cleared, its passes leave the mosaic" {
  set_time_limit(120s)
  tab = open_game()
  tow(tab, 180.0, 100.0, 220.0, 100.0)
  tab.store(:local, "logbook", none)
  finish_towing()
  expect is_swept(tab, 110.0, 75.0) and not is_swept(tab, 200.0, 124.0)
}

test "the keys zoom and pan the map" {
  tab = open_game()
  finish_towing()
  expect not is_swept(tab, 175.0, 50.0)
  tab.press_in(map_canvas, "+")
  for _ in 0..3 { tab.press("left") }
  expect is_swept(tab, 175.0, 50.0)
}

test "a double click tows one search line" {
  tab = open_game()
  tab.double_click("Tow a search line")
  expect text_of(tab, "#towing-left") == "810 m"
}

test "a drag with Shift pans, as the help says" {
  tab = open_game()
  finish_towing()
  tab.click("Zoom in")
  expect not is_swept(tab, 210.0, 70.0)
  tab.key_down("shift")
  tow(tab, 60.0, 80.0, 180.0, 80.0)
  expect is_swept(tab, 210.0, 70.0) and text_of(tab, "#towing-left") == "1,050 m"
}

test "a finger that's down as the search ends doesn't stop the next wreck from being towed" {
  tab = open_game()
  tab.finger_down(map_canvas, 100.0, 100.0)
  tab.store(:local, "logbook", first_ending())
  tab.finger_up()
  tab.click("Sail to the next wreck")
  tab.finger_down(map_canvas, 100.0, 200.0, finger: 2)
  tab.finger_move(map_canvas, 300.0, 200.0, finger: 2)
  tab.finger_up(finger: 2)
  expect tab.name_of(map_canvas) == "Sonar mosaic of 2 passes"
}

test "no drag carries over to the next wreck, whether or not this tab sees the chart" {
  set_time_limit(120s)
  tab = open_game()
  is_touch = each(false, true)
  if is_touch {
    tab.finger_down(map_canvas, 100.0, 100.0)
    tab.finger_move(map_canvas, 300.0, 100.0)
  } else {
    plot(tab, 180.0, 100.0, 220.0, 100.0)
  }

  if each(false, true) { tab.store(:local, "logbook", first_ending()) }
  tab.store(:local, "logbook", on_wreck(2))
  if is_touch { tab.finger_up() } else { tab.pointer_up() }
  expect text_of(tab, "#towing-left") == "450 m"
  tow(tab, 180.0, 100.0, 190.0, 100.0)
  expect text_of(tab, "#towing-left") == "440 m"
}

// A new canvas is 300 by 150, and a window of 332 leaves the map just 300 wide.
test "at any width and density, a new map or a resized one draws the strip where it was swept" {
  set_time_limit(180s)
  tab = open_game()
  (width, density) = each((232, 1.5), (332, 1.0), (390, 3.0))
  tab.resize(width, 700, pixel_ratio: density)
  wait(300ms)
  tab.store(:local, "logbook", first_ending())
  tab.click("Sail to the next wreck")
  finish_towing()
  for next_width in [width, 1280, 333, 332] {
    tab.resize(next_width, 700, pixel_ratio: density)
    wait(300ms)
    expect is_swept(tab, 110.0, 75.0) and is_swept(tab, 50.0, 58.0)
    expect not is_swept(tab, 114.0, 80.0) and not is_swept(tab, 45.0, 52.0)
  }
}

// An arrow moves the cross by 5 m, or by 1 m with Shift.
fn steer(tab: BrowserTab, east: Int, south: Int) {
  for (meters, key) in [(east, "right"), (-east, "left"), (south, "down"), (-south, "up")] {
    for _ in 0..max(meters, 0) / 5 { tab.press(key) }
    for _ in 0..max(meters, 0) % 5 { tab.press("shift+{key}") }
  }
}

// These are a slanting pass, one that runs off the map, one that's cut short, and a pick.
test "the keys write the same logbook as a pointer that's pressed and let go at the same places" {
  set_time_limit(180s)
  (x1, y1, x2, y2) =
    each((133, 91, 112, 74), (120, 12, 131, -9), (100, 80, 170, 83), (139, 80, 139, 80))
  var log = Logbook(1)
  expect log.tow(line(135.0, 95.0, 145.0, 95.0))
  for _ in 0..5 { expect log.tow(line(0.0, 0.0, 230.0, 0.0)) }
  saved = save_of(log)
  tab = open_game(saved: saved)
  tab.click("High and wide")
  wait(300ms)
  plot(tab, F64(x1), F64(y1), F64(x2), F64(y2))
  tab.pointer_up()
  by_pointer = tab.stored(:local, "logbook")
  expect by_pointer != saved

  tab.store(:local, "logbook", saved)
  tab.press_in(map_canvas, "enter")
  steer(tab, x1 - 120, y1 - 80)
  tab.press("enter")
  steer(tab, x2 - x1, y2 - y1)
  tab.press("enter")
  expect tab.stored(:local, "logbook") == by_pointer
}

test "a line that's steered costs nothing after Escape or Tab, or while Enter is held" {
  set_time_limit(120s)
  tab = open_game()
  tab.press_in(map_canvas, "enter")
  tab.key_down("enter")
  tab.press("right")
  tab.key_repeat("enter")
  tab.key_up("enter")
  tab.press(each("escape", "tab"))
  tab.press_in(map_canvas, "enter")
  expect text_of(tab, "#towing-left") == "1,050 m"
}
