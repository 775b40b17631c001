import test_tabs { wait }
import ./playing { dive, finish_towing, open_game, pick, text_of, tow }

with test_tabs

const gauges = "#dives-left, #purse"

test "a chest is raised once, though two passes saw it, and a third finds it gone" {
  tab = open_game()
  tow(tab, 125.0, 95.0, 155.0, 95.0)
  tow(tab, 149.0, 90.0, 149.0, 70.0)
  pick(tab, 139.0, 80.0)
  tab.click("Dive on it")
  expect text_of(tab, gauges) == "5 of 5 | 0"
  wait(2s)
  expect text_of(tab, "#dive-report :is(h2, .worth)") == "Gold chest | 10,000 doubloons"
  tab.click("Back aboard")

  tow(tab, 149.0, 90.0, 149.0, 70.0)
  pick(tab, 139.0, 80.0)
  expect text_of(tab, "[role=tab]") == "Pass 2 · 090° | Pass 3 · 000°"
  expect not tab.is_visible("Dive on it")
  expect text_of(tab, "#outcome") == "Raised: Gold chest, 10,000 doubloons"
  expect text_of(tab, gauges) == "4 of 5 | 10,000"
}

test "a rock costs a dive and is worth nothing, and a dive that's called off costs nothing" {
  tab = open_game()
  tow(tab, 125.0, 95.0, 155.0, 95.0)
  dive(tab, 132.0, 100.0)
  expect text_of(tab, "#outcome") == "The diver found only rock."
  pick(tab, 139.0, 80.0)
  tab.click("Dive on it")
  tab.click("Call it off")
  wait(2s)
  expect text_of(tab, gauges) == "4 of 5 | 0"
}

test "a double click makes one dive" {
  tab = open_game()
  tow(tab, 125.0, 95.0, 155.0, 95.0)
  pick(tab, 139.0, 80.0)
  tab.double_click("Dive on it")
  wait(2s)
  expect text_of(tab, gauges) == "4 of 5 | 10,000"
}

test "two tabs that dive on one chest at once raise it once" {
  set_time_limit(120s)
  first = open_game()
  tow(first, 125.0, 95.0, 155.0, 95.0)
  second = open_game()
  finish_towing()
  for tab in [first, second] {
    pick(tab, 139.0, 80.0)
    tab.click("Dive on it")
  }

  wait(2s)
  expect second.is_visible("That dive is off, because of what's been done in another tab.")
  for tab in [first, second] { expect text_of(tab, gauges) == "4 of 5 | 10,000" }
}

test "a diver says why a rock wasn't cargo, and the last dive is asked about in the singular" {
  set_time_limit(120s)
  tab = open_game()
  tow(tab, 125.0, 95.0, 155.0, 95.0)
  for (x, y, report) in [
    (132.0, 100.0, "It's split as square as a chest, but it stands 1.4 m tall."),
    (
      120.0,
      68.0,
      "Only a boulder, furred with weed. Cargo has straight edges, or is perfectly round.",
    ),
  ] {
    pick(tab, x, y)
    tab.click("Dive on it")
    wait(2s)
    expect tab.is_visible(report)
    tab.click("Back aboard")
  }

  for y in [80.0, 92.0] { dive(tab, 139.0, y) }
  expect text_of(tab, gauges) == "1 of 5 | 13,000"
  tab.click("Draw the chart")
  expect tab.is_visible("Give up 1 dive?")
}
