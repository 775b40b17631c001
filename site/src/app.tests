import test_tabs { BrowserTab, css }
import ./playing { open_game, text_of, tow }
import ./saves { first_ending }

with test_tabs

test "the page survives a player who does things at random" {
  set_time_limit(180s)
  tab = open_game()
  tow(tab, 125.0, 95.0, 155.0, 95.0)
  tab.click("Next echo")
  tab.run_random_steps(60)
}

fn tab_to(tab: BrowserTab, label: Str) {
  for _ in 0..40 {
    if tab.is_focused(label) { return }
    tab.press("tab")
  }

  panic("Tab never reaches it")
}

test "buying, and opening and leaving an old chart, take only the keyboard" {
  set_time_limit(120s)
  tab = open_game(saved: first_ending(dives: [8, 9]))
  tab.resize(390, 800)
  old_chart = "Santa Marisol: see the chart of wreck 1"
  for label in [
    "Sail to the next wreck",
    "Buy 200 m for 1,000",
    "Buy a dive for 2,500",
    "Atlas",
    old_chart,
  ] {
    tab_to(tab, label)
    tab.press("enter")
  }

  expect tab.count(css("#old-chart")) == 1
  tab.press(each("escape", "enter"))
  expect tab.count(css("#old-chart")) == 0 and tab.is_focused(old_chart)
  tab.press("escape")
  expect tab.is_focused("Atlas")
  expect text_of(tab, ".gauges dd") == "650 m | 4 of 4 | 16,500"
}

test "the page survives a player who does things at random, with a purse and an atlas" {
  set_time_limit(180s)
  tab = open_game(saved: first_ending(dives: [8, 9]))
  tab.click("Sail to the next wreck")
  tab.run_random_steps(60)
}
