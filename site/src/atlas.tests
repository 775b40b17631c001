import test_tabs { BrowserTab, css }
import ./playing {
  chart_color, dive, dive_offer, draw_chart, finish_towing, medal, open_game, red_cross, sail_on,
  text_of, tow, towing_offer, wait_for_download,
}
import ./saves { first_ending, on_wreck }

with test_tabs

const first_row = "Wreck 1 Santa Marisol 2 of 3 28,000 0 28,000"

fn rows(tab: BrowserTab) -> Text { text_of(tab, ".wrecks tbody tr") }

test "a wreck enters the atlas when its chart is drawn, and its finds are paid for only once" {
  set_time_limit(180s)
  tab = open_game()
  tab.click("High and wide")
  for _ in 0..2 {
    tab.click("Tow a search line")
    finish_towing()
  }

  for (x, y) in [(139.0, 80.0), (127.0, 81.0), (121.0, 85.0), (125.0, 72.0), (139.0, 92.0)] {
    dive(tab, x, y)
  }

  expect text_of(tab, "#purse") == "28,000"
  tab.click("Atlas")
  expect tab.is_visible("The atlas is empty. It gains a wreck when you draw its chart.")
  tab.click("Close")
  tab.click("Draw the chart")
  expect text_of(tab, "#purse, #total") == "28,000 | 28,000 doubloons of a possible 38,000"
  tab.click("Atlas")
  expect rows(tab) == first_row
}

// She has raised two chests, a rock, the bell and some silver, and drawn the chart.
fn after_five_dives() -> Text { first_ending(dives: [9, 8, 20, 10, 6]) }

// The colors at a raised chest, the bell and the chest that was missed.
fn sample(tab: BrowserTab, chart: Str) -> List<(Int, Int, Int)> {
  [(140.8, 79.8), (126.8, 72.0), (116.6, 85.5)].map(((x, y)) => chart_color(tab, chart, x, y))
}

test "an old chart is as it was drawn, can be saved, and looking at it changes nothing" {
  set_time_limit(180s)
  tab = open_game(saved: after_five_dives())
  expect sample(tab, "#chart") == [medal, medal, red_cross]
  tab.click("Sail to the next wreck")
  for _ in 0..3 { tab.click(towing_offer) }
  for _ in 0..2 { tab.click(dive_offer) }
  sail_on(tab)
  tow(tab, 180.0, 100.0, 220.0, 100.0)
  tab.click("Next echo")
  (shown, saved) = (tab.screen(), tab.stored(:local, "logbook"))

  tab.click("Atlas")
  expect rows(tab) == "Wreck 2 Golden Plover 0 of 3 0 8,000 −8,000 | " + first_row
  tab.click("Santa Marisol: see the chart of wreck 1")
  expect sample(tab, "#old-chart") == [medal, medal, red_cross]
  tab.click("Save as a picture")
  wait_for_download(tab)
  expect tab.downloads().map(it => it.name) == ["Santa Marisol.png"]
  tab.click("Back to the atlas")
  tab.click("Close")
  expect text_of(tab, ".gauges dd, #studied") == "410 m | 3 of 3 | 20,000 | Contact 1"
  expect tab.screen() == shown and tab.stored(:local, "logbook") == saved
}

test "an old chart closes if the voyage starts again, and so doesn't give away wreck 1" {
  tab = open_game(saved: after_five_dives())
  tab.click("Atlas")
  tab.click("Santa Marisol: see the chart of wreck 1")
  expect tab.count(css("#old-chart")) == 1
  tab.store(:local, "logbook", none)
  expect tab.count(css("#old-chart")) == 0
}

test "the atlas sorts losses by their amounts, and a second press reverses them" {
  set_time_limit(120s)
  tab = open_game(saved: on_wreck(2, purse: 10_000))
  for offer in [dive_offer, towing_offer] {
    tab.click(offer)
    sail_on(tab)
  }

  draw_chart(tab)
  tab.click("Atlas")
  for profits in ["−2,500 | −1,000 | 0", "0 | −1,000 | −2,500"] {
    tab.click(css(".wrecks th button", text: "Profit"))
    expect text_of(tab, ".wrecks tbody tr > :last-child") == profits
  }
}
