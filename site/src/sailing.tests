// Sailing to a wreck by its number.
import json
import test_tabs { BrowserTab, css }
import ./logbook { Logbook }
import ./playing {
  atlas_wrecks, chart_color, dive, draw_chart, finish_towing, medal, number_field, open_game,
  sail_on, sail_to, text_of, tow, wait_for_download,
}
import ./saves { charted, first_ending, full_atlas, save_of }
import ./seabed { SiteNumber }
import ./voyage

with test_tabs

const not_a_wreck = "A wreck's number is a whole number from 1 to 9,999."
const behind = "That trip is off, because of what's been done in another tab."

fn one_chest_up() -> Text { first_ending(dives: [9]) }

fn arrival(tab: BrowserTab) -> Text { text_of(tab, "#ship, .gauges dd, .prize small") }

test "she sails to wreck 500, on to 501 and back to 20, and the atlas has them in that order" {
  set_time_limit(180s)
  tab = open_game()
  tow(tab, 125.0, 95.0, 155.0, 95.0)
  dive(tab, 139.0, 80.0)
  draw_chart(tab)
  expect tab.is_visible(number_field) and tab.is_visible("Sail there")
  sail_to(tab, "500")
  for _ in 0..2 {
    expect arrival(tab)
      == "Wreck 500: the Estrella del Sur, lost in 1660 | 450 m | 3 of 3 | 10,000 | ×4 190 kg"
    expect not tab.is_visible(number_field) and not tab.is_visible("Sail there")
    tab.reload()
  }

  finish_towing()
  dive(tab, 94.0, 52.0)
  dive(tab, 106.0, 61.0)
  draw_chart(tab)
  expect text_of(tab, "#purse, #total") == "30,000 | 20,000 doubloons of a possible 45,000"
  expect tab.value(number_field) == "" and tab.count(css("#next-wreck")) == 0
  tab.click("Sail to the next wreck")
  expect text_of(tab, "#ship").starts_with("Wreck 501: the Vrouw Aleida,")

  tab.click("Buy 200 m for 1,000")
  draw_chart(tab)
  tab.type(number_field, "20")
  tab.press_in(number_field, "enter")
  expect text_of(tab, "#ship").starts_with("Wreck 20: the São Telmo,")
  expect text_of(tab, ".gauges dd") == "450 m | 3 of 3 | 29,000"
  draw_chart(tab)
  tab.reload()
  tab.click("Atlas")
  expect atlas_wrecks(tab) == ["Wreck 20", "Wreck 501", "Wreck 500", "Wreck 1"]
  expect text_of(tab, ".wrecks tbody tr > :last-child") == "0 | −1,000 | 20,000 | 10,000"
  tab.click("Estrella del Sur: see the chart of wreck 500")
  for (x, y) in [(94.0, 52.0), (106.0, 61.0)] {
    expect chart_color(tab, "#old-chart", x + 1.8, y) == medal
  }
}

test "what isn't a wreck's number is refused with a reason, and stays there to correct" {
  set_time_limit(120s)
  tab = open_game(saved: one_chest_up())
  for typed in ["", "0", "10000", "-3", "2.5", "1e3", "five"] {
    tab.type(number_field, typed)
    expect text_of(tab, "#trip-refusal") == ""
    tab.click("Sail there")
    expect text_of(tab, "#trip-refusal, #purse") == "10,000 | {not_a_wreck}"
    expect tab.value(number_field) == typed
      and tab.attribute(number_field, "aria-invalid") == "true"
    expect text_of(tab, "#ship").starts_with("Wreck 1:")
    expect tab.stored(:local, "logbook") == one_chest_up()
  }

  sail_to(tab, " 1,234 ")
  expect arrival(tab)
    == "Wreck 1234: the Golden Plover, lost in 1692 | 450 m | 3 of 3 | 10,000 | ×2 360 kg"
}

test "from the last wreck she can't go back to one in her atlas, and sailing on passes over it" {
  set_time_limit(120s)
  tab = open_game(saved: one_chest_up())
  sail_to(tab, "9999")
  expect arrival(tab)
    == "Wreck 9999: the Estrella del Sur, lost in 1637 | 450 m | 3 of 3 | 10,000 | ×2 585 kg"
  draw_chart(tab)
  saved = tab.stored(:local, "logbook")
  for typed in ["1", "9999"] {
    sail_to(tab, typed)
    expect text_of(tab, "#trip-refusal") == "You have already charted wreck {typed}."
    expect tab.value(number_field) == typed and tab.stored(:local, "logbook") == saved
  }

  expect text_of(tab, "#next-wreck") == "The next that you haven't charted is wreck 2."
  tab.click("Sail to the next wreck")
  expect text_of(tab, "#ship").starts_with("Wreck 2:")
}

test "another tab follows her, and one that's behind doesn't sail" {
  set_time_limit(120s)
  (first, second) = (open_game(saved: one_chest_up()), open_game())
  sail_to(first, "500")
  expect text_of(second, "#ship").starts_with("Wreck 500:")
  if each(false, true) { draw_chart(first) }
  (news, charts) = (first.stored(:local, "logbook"), first.count(css("#chart")))

  // The second tab is taken back to wreck 1's ending, and doesn't hear the news again.
  second.store(:local, "logbook", one_chest_up())
  second.store(:local, "logbook", news, is_heard: false)
  sail_to(second, "20")
  expect second.is_visible(behind) and second.stored(:local, "logbook") == news
  first.reload()
  for tab in [first, second] {
    expect text_of(tab, "#ship").starts_with("Wreck 500:")
    tab.click("Atlas")
    expect atlas_wrecks(tab).join(" | ")
      == if charts == 0 { "Wreck 1" } else { "Wreck 500 | Wreck 1" }
  }
}

test "a tab is behind even if the voyage has come round to the same wreck's ending" {
  tab = open_game(saved: one_chest_up())
  news = save_of(charted(1), left_behind: [charted(7)])
  tab.store(:local, "logbook", news, is_heard: false)
  sail_to(tab, "20")
  expect tab.is_visible(behind) and tab.stored(:local, "logbook") == news
  tab.click("Sail there")
  expect text_of(tab, "#ship").starts_with("Wreck 20:")
}

// This is written out as the page saved it before she could sail by number. She has raised the
// chest at (139, 80), and drawn wreck 1's chart.
const before_numbers = `{"purse":10000,"left_behind":[],"log":{"site":1,"is_closed":true,`
  + `"dives":[{"thing":9,"passes_before":0}]}}`

test "from a voyage that was saved before she could sail by number, she can" {
  tab = open_game(saved: before_numbers)
  expect_closed(tab, 1)
  sail_to(tab, "500")
  expect text_of(tab, "#ship, #purse") == "Wreck 500: the Estrella del Sur, lost in 1660 | 10,000"
}

test "a voyage that was saved before she could sail by number opens as it was" {
  tab = open_game(
    saved: `{"log":{"site":2,"is_original":false,"is_closed":true},"purse":700,"left_behind":`
      + `[{"site":1,"is_closed":true},{"site":9999,"is_closed":true}]}`
  )

  expect tab.count(css(".restart")) == 0 and text_of(tab, "#purse") == "700"
  tab.click("Atlas")
  expect atlas_wrecks(tab) == ["Wreck 2", "Wreck 1", "Wreck 9999"]
}

test "on a phone the field, its button and a refusal fit, and she arrives at the top of the page" {
  set_time_limit(120s)
  tab = open_game(saved: one_chest_up())
  tab.resize(390, 800)
  top = tab.bounding_box(css("h1")).y
  sail_to(tab, "five")
  (next, input) = (tab.bounding_box("Sail to the next wreck"), tab.bounding_box(number_field))
  (button, reason) = (tab.bounding_box("Sail there"), tab.bounding_box(css("#trip-refusal")))
  expect next.y + next.height < input.y and reason.y + reason.height <= 800.0
  expect 0.0 < input.x and input.x + input.width < button.x and button.x + button.width < 390.0
  expect button.y == input.y and not tab.overflows_horizontally(css("html"))

  tab.focus("Save the chart as a picture")
  expect tab.bounding_box(css("h1")).y < top
  sail_to(tab, "3")
  expect text_of(tab, "#ship").starts_with("Wreck 3:") and tab.bounding_box(css("h1")).y == top
}

test "a refusal is brought into view if the field is at the bottom of the window" {
  tab = open_game(saved: one_chest_up())
  tab.resize(390, 800)
  input = tab.bounding_box(number_field)
  height = (input.y + input.height).ceil().to_int_clamped()
  tab.resize(390, height)
  sail_to(tab, "five")
  reason = tab.bounding_box(css("#trip-refusal"))
  expect reason.height > 0.0 and reason.y + reason.height < F64(height + 1)
}

test "with a full atlas, sailing on passes over every chart, and 50 are still listed" {
  var trip = voyage.Voyage()
  for site in reverse 9940..=9999 {
    trip.close()
    expect trip.sail_to(site)
  }

  trip.close()
  tab = open_game(saved: json.encode(trip))
  expect text_of(tab, "#next-wreck") == "The next that you haven't charted is wreck 2."
  tab.click("Sail to the next wreck")
  expect text_of(tab, "#ship").starts_with("Wreck 2:")
  tab.click("Atlas")
  expect atlas_wrecks(tab) == List.filled_by(50, it => "Wreck {9940 + it}")
}

fn expect_closed(tab: BrowserTab, site: Int) {
  saved = tab.stored(:local, "logbook")
  sail_to(tab, "{site}")
  expect tab.stored(:local, "logbook") == saved
  expect text_of(tab, "#trip-refusal") == "You have already charted wreck {site}."
}

// Draws the charts of this many wrecks in turn, and stays at the last one's ending.
fn draw_charts(tab: BrowserTab, count: Int) {
  for _ in 1..count { sail_on(tab) }
  draw_chart(tab)
}

test "a wreck stays closed after its chart has left the atlas, and sailing on passes over it" {
  set_time_limit(300s)
  tab = open_game()
  tow(tab, 125.0, 95.0, 155.0, 95.0)
  dive(tab, 139.0, 80.0)
  draw_charts(tab, 51)
  tab.click("Atlas")
  expect atlas_wrecks(tab) == List.filled_by(50, it => "Wreck {51 - it}")
  tab.click("Close")
  expect_closed(tab, 1)
  tab.reload()
  expect_closed(tab, 1)

  sail_to(tab, "9999")
  draw_chart(tab)
  expect text_of(tab, "#next-wreck") == "The next that you haven't charted is wreck 52."
  tab.click("Sail to the next wreck")
  expect text_of(tab, "#ship, #purse") == "Wreck 52: the Estrella del Sur, lost in 1656 | 10,000"
}

test "a voyage that was saved with only its atlas opens as it was, and those wrecks stay closed" {
  set_time_limit(300s)
  tab = open_game(
    saved: save_of(Logbook(52), purse: 10_000, left_behind: full_atlas(), long_ago: none)
  )
  expect text_of(tab, "#ship, #purse") == "Wreck 52: the Estrella del Sur, lost in 1656 | 10,000"
  expect tab.count(css(".restart")) == 0
  tab.click("Atlas")
  expect atlas_wrecks(tab) == List.filled_by(50, it => "Wreck {51 - it}")
  tab.click("Close")
  draw_charts(tab, 50)
  expect text_of(tab, "#ship").starts_with("Wreck 101:")
  for site in [2, 51] { expect_closed(tab, site) }
}

// She has charted every wreck but 7, and the last was 500.
fn all_but_one() -> Text {
  sites = List.filled_by(9999, it => it + 1).filter(it => it != 7 and it != 500)
  charts = sites[..50].map(it => charted(SiteNumber(it)))
  save_of(charted(500), left_behind: charts, long_ago: sites[50..].map(it => it))
}

test "once she has charted every wreck, the ending says so and offers no trip" {
  set_time_limit(180s)
  tab = open_game(saved: all_but_one())
  expect text_of(tab, "#next-wreck, #voyage-over")
    == "The next that you haven't charted is wreck 7."
  tab.click("Sail to the next wreck")
  expect text_of(tab, "#ship").starts_with("Wreck 7:")
  draw_chart(tab)
  for _ in 0..2 {
    expect text_of(tab, "#next-wreck, #voyage-over") == "You have charted all 9,999 wrecks."
    expect ["Sail to the next wreck", "Sail there", number_field].all(it => not tab.is_visible(it))
    tab.click("Atlas")
    listed = atlas_wrecks(tab)
    expect listed.size == 50 and listed[..3] == ["Wreck 7", "Wreck 500", "Wreck 1"]
    tab.click("Close")
    tab.reload()
  }

  tab.click("Save the chart as a picture")
  wait_for_download(tab)
  expect tab.downloads().size == 1
}
