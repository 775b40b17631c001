import test_tabs { BrowserTab, css }
import ./playing { dive, draw_chart, finish_towing, map_canvas, open_game, text_of, tow }
import ./saves { first_ending }

with test_tabs

test "nothing spills sideways, on a phone or a laptop" {
  set_time_limit(120s)
  tab = open_game()
  tab.resize(each(390, 1280), 800)
  tow(tab, 125.0, 95.0, 155.0, 95.0)
  dive(tab, 139.0, 80.0)
  expect not tab.overflows_horizontally(css("html, .contacts"))
  draw_chart(tab)
  expect not tab.overflows_horizontally(css("html"))
}

test "the page survives a player who does things at random" {
  set_time_limit(180s)
  tab = open_game()
  tow(tab, 125.0, 95.0, 155.0, 95.0)
  tab.click("Next echo")
  tab.run_random_steps(60)
}

test "on a phone, the map is near the top, nothing covers it, and nothing scrolls sideways" {
  set_time_limit(120s)
  tab = open_game(
    saved: first_ending(dives: [8, 9]),
    window: (390, 800),
    has_touch: each(false, true),
  )
  (chart, buttons) = (tab.bounding_box(css("#chart")), tab.bounding_box("Zoom in"))
  expect buttons.y >= chart.y + chart.height
  tab.click("Sail to the next wreck")
  finish_towing()

  (sea, purse) = (tab.bounding_box(map_canvas), tab.bounding_box(css("#purse")))
  expect 0.0 < purse.y < sea.y <= 200.0
  expect tab.bounding_box("Zoom in").y >= sea.y + sea.height

  // From the table's one row to the manifest, there's only the shop.
  tab.click("Next echo")
  (row, shop) = (tab.bounding_box(css(".contacts tbody tr")), tab.bounding_box(css(".shop")))
  expect shop.y - row.y - row.height < 16.0
  expect tab.bounding_box(css("[aria-labelledby=manifest]")).y - shop.y - shop.height < 16.0

  tab.click("Buy a dive for 2,500")
  expect tab.bounding_box(map_canvas).y < sea.y and tab.bounding_box(css("#purse")).y >= 0.0

  expect not tab.overflows_horizontally(css("html"))
  for (label, opened) in [
    ("Atlas", ".atlas"),
    ("Santa Marisol: see the chart of wreck 1", ".old-chart"),
  ] {
    tab.click(label)
    box = tab.bounding_box(css(opened))
    expect box.x >= 0.0 and box.x + box.width <= 390.0
    expect not tab.overflows_horizontally(css("html, dialog, .wrecks"))
  }
}

fn tab_to(tab: BrowserTab, label: Str) {
  for _ in 0..40 {
    if tab.is_focused(label) { return }
    tab.press("tab")
  }

  panic("Tab never reaches it")
}

test "buying, and opening and leaving an old chart, take only the keyboard" {
  set_time_limit(120s)
  tab = open_game(saved: first_ending(dives: [8, 9]))
  tab.resize(390, 800)
  old_chart = "Santa Marisol: see the chart of wreck 1"
  for label in [
    "Sail to the next wreck",
    "Buy 200 m for 1,000",
    "Buy a dive for 2,500",
    "Atlas",
    old_chart,
  ] {
    tab_to(tab, label)
    tab.press("enter")
  }

  expect tab.count(css("#old-chart")) == 1
  tab.press(each("escape", "enter"))
  expect tab.count(css("#old-chart")) == 0 and tab.is_focused(old_chart)
  tab.press("escape")
  expect tab.is_focused("Atlas")
  expect text_of(tab, ".gauges dd") == "650 m | 4 of 4 | 16,500"
}

test "the page survives a player who does things at random, with a purse and an atlas" {
  set_time_limit(180s)
  tab = open_game(saved: first_ending(dives: [8, 9]))
  tab.click("Sail to the next wreck")
  tab.run_random_steps(60)
}
