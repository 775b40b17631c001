import test_tabs { BrowserTab }
import ./playing { on_second_wreck, open_game, text_of }
import ./voyage { Voyage }

// Presses the button, and gives the ends of the pass that's then the last to be saved.
fn press(tab: BrowserTab) -> Text {
  tab.click("Tow a search line")
  trip = Voyage.read(tab.stored(:local, "logbook") else "") else panic("a voyage is saved")
  Pass { from, to, .. } = trip.log.passes.last() else panic("a pass has been towed")
  "({from.x}, {from.y}) to ({to.x}, {to.y})"
}

// The shop's button, since there may be another beside the map.
fn buy_towing(tab: BrowserTab) {
  tab.click(test_tabs.css(".shop button", text: "Buy 200 m for 1,000"))
}

test "the next press tows the rest of a line that was cut short, even after a reload"
    with test_tabs {
  set_time_limit(120s)
  tab = open_game(saved: on_second_wreck(10_000))
  expect press(tab) == "(0, 133) to (240, 133)"
  expect press(tab) == "(0, 80) to (210, 80)"
  buy_towing(tab)
  expect press(tab) == "(210, 80) to (240, 80)" and text_of(tab, "#towing-left") == "170 m"
  expect press(tab) == "(0, 27) to (170, 27)"
  tab.reload()
  buy_towing(tab)
  expect press(tab) == "(170, 27) to (240, 27)"
  expect press(tab) == "(144, 160) to (144, 30)"
  expect text_of(tab, "#towing-left, #purse") == "0 m | 8,000"
}

test "each height keeps its own place in the pattern" with test_tabs {
  set_time_limit(120s)
  tab = open_game(saved: on_second_wreck(10_000))
  tab.click("High and wide")
  expect press(tab) == "(0, 120) to (240, 120)"
  expect press(tab) == "(0, 40) to (210, 40)"
  for _ in 0..3 { buy_towing(tab) }
  expect press(tab) == "(210, 40) to (240, 40)"
  expect press(tab) == "(120, 160) to (120, 0)"
  tab.click("Low and sharp")
  expect press(tab) == "(0, 133) to (240, 133)" and text_of(tab, "#towing-left") == "170 m"
}
