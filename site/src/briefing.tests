import test_tabs { role }
import ./playing { open_game, text_of }

with test_tabs

// On the first site, the current runs 0.29 west for each 0.96 north.
test "the first screen tells the story, and the help opens and closes" {
  tab = open_game()
  expect text_of(tab, "#story")
    == "The Santa Marisol sank somewhere below, with 3 chests of gold. "
      + "The current runs toward 343°, and it strewed her cargo among the rocks."
  tab.click("How to play")
  expect tab.count(role(:dialog)) == 1
  tab.click("Close")
  expect tab.count(role(:dialog)) == 0
}
