import test_tabs { css }
import ./playing { dive, open_game, tow }

with test_tabs

test "nothing spills sideways, on a phone or a laptop" {
  set_time_limit(120s)
  tab = open_game()
  tab.resize(each(390, 1280), 800)
  tow(tab, 125.0, 95.0, 155.0, 95.0)
  dive(tab, 139.0, 80.0)
  expect not tab.overflows_horizontally(css("html, .contacts"))
  tab.click("Draw the chart")
  tab.click("End the search")
  expect not tab.overflows_horizontally(css("html"))
}

test "the page survives a player who does things at random" {
  set_time_limit(180s)
  tab = open_game()
  tow(tab, 125.0, 95.0, 155.0, 95.0)
  tab.click("Next echo")
  tab.run_random_steps(60)
}
