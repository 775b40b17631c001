// Whether the page fits its window, above all on a phone.
import test_tabs { css, wait }
import ./helpers { line }
import ./logbook { Logbook }
import ./playing {
  dive, draw_chart, finish_towing, map_canvas, number_field, open_game, open_phone, page, sail_to,
  scroll_to, text_of, tow,
}
import ./saves { first_ending, one_chest_up, save_of }

with test_tabs

test "nothing spills sideways, on a phone or a laptop" {
  set_time_limit(120s)
  tab = open_game()
  tab.resize(each(390, 1280), 800)
  tow(tab, 125.0, 95.0, 155.0, 95.0)
  dive(tab, 139.0, 80.0)
  expect not tab.overflows_horizontally(css("html, .contacts"))
  draw_chart(tab)
  expect not tab.overflows_horizontally(css("html"))
}

test "on a narrow phone, a new player's briefing doesn't scroll sideways" {
  tab = open_phone(each(320, 360), 800)
  expect not tab.overflows_horizontally(page)
}

// With a long purse, no towing and no dives, the search page has all that it can show.
fn crowded() -> Text {
  var log = Logbook(2)
  for y in [110.0, 120.0, 130.0] { expect log.tow(line(20.0, y, 220.0, y)) }
  for thing in [6, 8, 10] {
    log.mark(thing)
    expect log.dive(thing)
  }

  save_of(log, purse: 123_456_789)
}

const phones = [(320, 568), (340, 720), (360, 800), (375, 667), (390, 844), (440, 956), (411, 1096)]

test "every phone fits the page, and held sideways it has the whole map with room beside it" {
  set_time_limit(400s)
  tab = open_phone(390, 800, saved: crowded())
  finish_towing()
  tab.tap("Next echo")
  for (short, long) in phones {
    tab.resize(short, long)
    expect not tab.overflows_horizontally(
      css("html, .gauges, .sea, .panel, .contacts, .shop button")
    )

    // The gauges stay at the top of the window, so the map has to fit beneath them.
    tab.resize(long, short)
    scroll_to(tab, 200.0)
    (sea, gauges) = (tab.bounding_box(map_canvas), tab.bounding_box(css(".gauges")))
    expect F64(short) * 0.75 < sea.height <= F64(short) - gauges.y - gauges.height
    expect F64(long) - sea.x - sea.width >= 44.0 and not tab.overflows_horizontally(page)
  }

  tab.tap("No dives left: draw the chart")
  for (short, long) in phones {
    tab.resize(short, long)
    expect not tab.overflows_horizontally(page)
  }
}

test "on a phone, the map is near the top, nothing covers it, and nothing scrolls sideways" {
  set_time_limit(120s)
  tab = open_game(
    saved: first_ending(dives: [8, 9]),
    window: (390, 800),
    has_touch: each(false, true),
  )
  (chart, buttons) = (tab.bounding_box(css("#chart")), tab.bounding_box("Zoom in"))
  expect buttons.y >= chart.y + chart.height
  tab.click("Sail to the next wreck")
  finish_towing()

  (sea, purse) = (tab.bounding_box(map_canvas), tab.bounding_box(css("#purse")))
  expect 0.0 < purse.y < sea.y <= 200.0
  expect tab.bounding_box("Zoom in").y >= sea.y + sea.height

  // From the table's one row to the manifest, there's only the shop.
  tab.click("Next echo")
  (row, shop) = (tab.bounding_box(css(".contacts tbody tr")), tab.bounding_box(css(".shop")))
  expect shop.y - row.y - row.height < 16.0
  expect tab.bounding_box(css("[aria-labelledby=manifest]")).y - shop.y - shop.height < 16.0

  tab.click("Buy a dive for 2,500")
  expect tab.bounding_box(map_canvas).y < sea.y and tab.bounding_box(css("#purse")).y >= 0.0

  expect not tab.overflows_horizontally(css("html"))
  for (label, opened) in [
    ("Atlas", ".atlas"),
    ("Santa Marisol: see the chart of wreck 1", ".old-chart"),
  ] {
    tab.click(label)
    box = tab.bounding_box(css(opened))
    expect box.x >= 0.0 and box.x + box.width <= 390.0
    expect not tab.overflows_horizontally(css("html, dialog, .wrecks"))
  }
}

test "on a phone the field, its button and a refusal fit, and she arrives at the top of the page" {
  set_time_limit(120s)
  tab = open_game(saved: one_chest_up())
  tab.resize(390, 800)
  top = tab.bounding_box(css("h1")).y
  sail_to(tab, "five")
  (next, input) = (tab.bounding_box("Sail to the next wreck"), tab.bounding_box(number_field))
  (button, reason) = (tab.bounding_box("Sail there"), tab.bounding_box(css("#trip-refusal")))
  expect next.y + next.height < input.y and reason.y + reason.height <= 800.0
  expect 0.0 < input.x and input.x + input.width < button.x and button.x + button.width < 390.0
  expect button.y == input.y and not tab.overflows_horizontally(css("html"))

  tab.focus("Save the chart as a picture")
  expect tab.bounding_box(css("h1")).y < top
  sail_to(tab, "3")
  expect text_of(tab, "#ship").starts_with("Wreck 3:") and tab.bounding_box(css("h1")).y == top
}

test "a refusal is brought into view if the field is at the bottom of the window" {
  tab = open_game(saved: one_chest_up())
  tab.resize(390, 800)
  input = tab.bounding_box(number_field)
  height = (input.y + input.height).ceil().to_int_clamped()
  tab.resize(390, height)
  sail_to(tab, "five")
  reason = tab.bounding_box(css("#trip-refusal"))
  expect reason.height > 0.0 and reason.y + reason.height < F64(height + 1)
}

test "an old chart opens in the middle of the window" {
  tab = open_game(saved: first_ending(dives: [9, 8, 20, 10, 6]))
  tab.resize(each(1280, 390), 800)
  tab.click("Atlas")
  tab.click("Santa Marisol: see the chart of wreck 1")
  wait(1s)
  box = tab.bounding_box(css(".old-chart"))
  expect box.y > 0.0 and (800.0 - box.y - box.height - box.y).abs() <= 2.0
}
