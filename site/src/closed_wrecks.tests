// A wreck that she has charted is closed to her for good.
import json
import test_tabs
import ./playing {
  atlas_wrecks, dive, draw_chart, draw_charts, expect_closed, number_field, open_game, sail_to,
  text_of, tow, wait_for_download, wreck_summary,
}
import ./saves { charted, one_chest_up, save_of }
import ./seabed { SiteNumber }
import ./voyage { Voyage }

with test_tabs

test "from the last wreck she can't go back to one that she has charted, and sailing on passes over it" {
  set_time_limit(120s)
  tab = open_game(saved: one_chest_up())
  sail_to(tab, "9999")
  expect wreck_summary(tab)
    == "Wreck 9999: the Estrella del Sur, lost in 1637 | 450 m | 3 of 3 | 10,000 | ×2 585 kg"
  draw_chart(tab)
  saved = tab.stored(:local, "logbook")
  for typed in ["1", "9999"] {
    sail_to(tab, typed)
    expect text_of(tab, "#trip-refusal") == "You have already charted wreck {typed}."
    expect tab.value(number_field) == typed and tab.stored(:local, "logbook") == saved
  }

  expect text_of(tab, "#next-wreck") == "The next that you haven't charted is wreck 2."
  tab.click("Sail to the next wreck")
  expect text_of(tab, "#ship").starts_with("Wreck 2:")
}

test "with a full atlas, sailing on passes over every chart, and 50 are still listed" {
  var voyage = Voyage()
  for site in reverse 9940..=9999 {
    voyage.close()
    expect voyage.sail_to(site)
  }

  voyage.close()
  tab = open_game(saved: json.encode(voyage))
  expect text_of(tab, "#next-wreck") == "The next that you haven't charted is wreck 2."
  tab.click("Sail to the next wreck")
  expect text_of(tab, "#ship").starts_with("Wreck 2:")
  tab.click("Atlas")
  expect atlas_wrecks(tab) == List.filled_by(50, it => "Wreck {9940 + it}")
}

test "a wreck stays closed after its chart has left the atlas, and sailing on passes over it" {
  set_time_limit(300s)
  tab = open_game()
  tow(tab, 125.0, 95.0, 155.0, 95.0)
  dive(tab, 139.0, 80.0)
  draw_charts(tab, 51)
  tab.click("Atlas")
  expect atlas_wrecks(tab) == List.filled_by(50, it => "Wreck {51 - it}")
  tab.click("Close")
  expect_closed(tab, 1)
  tab.reload()
  expect_closed(tab, 1)

  sail_to(tab, "9999")
  draw_chart(tab)
  expect text_of(tab, "#next-wreck") == "The next that you haven't charted is wreck 52."
  tab.click("Sail to the next wreck")
  expect text_of(tab, "#ship, #purse") == "Wreck 52: the Estrella del Sur, lost in 1656 | 10,000"
}

// She has charted every wreck but 7, and the last was 500.
fn all_but_one() -> Text {
  sites = List.filled_by(9999, it => it + 1).filter(it => it != 7 and it != 500)
  charts = sites[..50].map(it => charted(SiteNumber(it)))
  save_of(charted(500), left_behind: charts, long_ago: sites[50..].map(it => it))
}

test "once she has charted every wreck, the ending says so and offers no trip" {
  set_time_limit(180s)
  tab = open_game(saved: all_but_one())
  expect text_of(tab, "#next-wreck, #voyage-over")
    == "The next that you haven't charted is wreck 7."
  tab.click("Sail to the next wreck")
  expect text_of(tab, "#ship").starts_with("Wreck 7:")
  draw_chart(tab)
  for _ in 0..2 {
    expect text_of(tab, "#next-wreck, #voyage-over") == "You have charted all 9,999 wrecks."
    expect ["Sail to the next wreck", "Sail there", number_field].all(it => not tab.is_visible(it))
    tab.click("Atlas")
    listed = atlas_wrecks(tab)
    expect listed.size == 50 and listed[..3] == ["Wreck 7", "Wreck 500", "Wreck 1"]
    tab.click("Close")
    tab.reload()
  }

  tab.click("Save the chart as a picture")
  wait_for_download(tab)
  expect tab.downloads().size == 1
}
