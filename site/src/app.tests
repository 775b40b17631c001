import test_tabs { BrowserTab, css, wait }
import ./playing { finish_towing, is_dark, measure, open_game, pick, text_of, tow }
import ./saves { first_ending }

with test_tabs

// She can't drag exactly where README.md says, so this is also 2 m off to either side.
test "README.md's example measures and raises a first chest" {
  set_time_limit(120s)
  slip = each(-2.0, 0.0, 2.0)
  tab = open_game()
  finish_towing()
  tow(tab, 120.0 + slip, 95.0 + slip, 160.0 + slip, 95.0 + slip)
  pick(tab, 140.0, 80.0)
  expect text_of(tab, "#studied") == "Contact 1"
  shadow = List.filled_by(80, it => 3.05 + F64(it) / 10.0).filter(it => is_dark(tab, it))
  measure(tab, shadow[0] - 0.05, shadow[shadow.size - 1] + 0.05)
  expect text_of(tab, "#reading strong") == "0.9 m tall"
  tab.click("Dive on it")
  wait(2s)
  expect text_of(tab, "#dive-report h2") == "Gold chest"
  tab.click("Back aboard")
  expect text_of(tab, "#dives-left, #purse") == "4 of 5 | 10,000"
}

test "the page survives a player who does things at random" {
  set_time_limit(180s)
  tab = open_game()
  tow(tab, 125.0, 95.0, 155.0, 95.0)
  tab.click("Next echo")
  tab.run_random_steps(60)
}

fn tab_to(tab: BrowserTab, label: Str) {
  for _ in 0..40 {
    if tab.is_focused(label) { return }
    tab.press("tab")
  }

  panic("Tab never reaches it")
}

test "buying, and opening and leaving an old chart, take only the keyboard" {
  set_time_limit(120s)
  tab = open_game(saved: first_ending(dives: [8, 9]))
  tab.resize(390, 800)
  old_chart = "Santa Marisol: see the chart of wreck 1"
  for label in [
    "Sail to the next wreck",
    "Buy 200 m for 1,000",
    "Buy a dive for 2,500",
    "Atlas",
    old_chart,
  ] {
    tab_to(tab, label)
    tab.press("enter")
  }

  expect tab.count(css("#old-chart")) == 1
  tab.press(each("escape", "enter"))
  expect tab.count(css("#old-chart")) == 0 and tab.is_focused(old_chart)
  tab.press("escape")
  expect tab.is_focused("Atlas")
  expect text_of(tab, ".gauges dd") == "650 m | 4 of 4 | 16,500"
}

test "the page survives a player who does things at random, with a purse and an atlas" {
  set_time_limit(180s)
  tab = open_game(saved: first_ending(dives: [8, 9]))
  tab.click("Sail to the next wreck")
  tab.run_random_steps(60)
}
