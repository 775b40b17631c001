import test_tabs
import ./playing { dive, finish_towing, measure, open_game, pick, text_of, tow }

with test_tabs

// The hull is at (143.5, 132.9), the chest at (139, 79.8) and the rock at (131.7, 99.7).
test "the table gathers what's known of each contact, and sorts by it" {
  tab = open_game()
  tow(tab, 125.0, 95.0, 155.0, 95.0)
  pick(tab, 139.0, 80.0)
  measure(tab, 4.0, 7.6)
  dive(tab, 132.0, 100.0)
  expect text_of(tab, ".contacts tbody tr") == "1 0.9 m – – | 2 – – Rock"

  tow(tab, 152.0, 95.0, 152.0, 135.0)
  tab.click("To wreck")
  expect text_of(tab, ".contacts tbody tr") == "2 – 35 m Rock | 1 0.9 m 53 m –"
  tab.click("Study contact 1")
  expect text_of(tab, "#studied") == "Contact 1"
}

test "a poor look at a chest doesn't hide a good one, whichever is measured first" {
  set_time_limit(120s)
  tab = open_game()
  tow(tab, 125.0, 95.0, 155.0, 95.0)
  tow(tab, 125.0, 106.0, 155.0, 106.0)
  pick(tab, 139.0, 80.0)
  good = ("Pass 2 · 090°", 4.0, 7.6, "0.9 m tall")
  poor = ("Pass 3 · 090°", 4.1, 5.0, "at least 0.1 m tall")
  for (pass, from, to, height) in each([good, poor], [poor, good]) {
    tab.click(pass)
    measure(tab, from, to)
    expect text_of(tab, "#reading strong") == height
  }

  expect text_of(tab, ".contacts tbody tr") == "1 0.9 m 53 m –"
  tab.reload()
  finish_towing()
  expect text_of(tab, ".contacts tbody tr") == "1 0.9 m 53 m –"

  // The silver's height is between the chest's two readings.
  pick(tab, 139.0, 92.0)
  measure(tab, 3.7, 5.3)
  tab.click("Height")
  expect text_of(tab, ".contacts tbody tr") == "2 0.5 m 42 m – | 1 0.9 m 53 m –"
}
