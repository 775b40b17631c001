// Sailing to a wreck by its number.
import test_tabs { css }
import ./playing {
  atlas_wrecks, chart_color, dive, draw_chart, finish_towing, medal, number_field, open_game,
  sail_to, text_of, tow, wreck_summary,
}
import ./saves { one_chest_up }

with test_tabs

const not_a_wreck = "A wreck's number is a whole number from 1 to 9,999."

test "she sails to wreck 500, on to 501 and back to 20, and the atlas has them in that order" {
  set_time_limit(180s)
  tab = open_game()
  tow(tab, 125.0, 95.0, 155.0, 95.0)
  dive(tab, 139.0, 80.0)
  draw_chart(tab)
  expect tab.is_visible(number_field) and tab.is_visible("Sail there")
  sail_to(tab, "500")
  for _ in 0..2 {
    expect wreck_summary(tab)
      == "Wreck 500: the Estrella del Sur, lost in 1660 | 450 m | 3 of 3 | 10,000 | ×4 190 kg"
    expect not tab.is_visible(number_field) and not tab.is_visible("Sail there")
    tab.reload()
  }

  finish_towing()
  dive(tab, 94.0, 52.0)
  dive(tab, 106.0, 61.0)
  draw_chart(tab)
  expect text_of(tab, "#purse, #total") == "30,000 | 20,000 doubloons of a possible 45,000"
  expect tab.value(number_field) == "" and tab.count(css("#next-wreck")) == 0
  tab.click("Sail to the next wreck")
  expect text_of(tab, "#ship").starts_with("Wreck 501: the Vrouw Aleida,")

  tab.click("Buy 200 m for 1,000")
  draw_chart(tab)
  tab.type(number_field, "20")
  tab.press_in(number_field, "enter")
  expect text_of(tab, "#ship").starts_with("Wreck 20: the São Telmo,")
  expect text_of(tab, ".gauges dd") == "450 m | 3 of 3 | 29,000"
  draw_chart(tab)
  tab.reload()
  tab.click("Atlas")
  expect atlas_wrecks(tab) == ["Wreck 20", "Wreck 501", "Wreck 500", "Wreck 1"]
  expect text_of(tab, ".wrecks tbody tr > :last-child") == "0 | −1,000 | 20,000 | 10,000"
  tab.click("Estrella del Sur: see the chart of wreck 500")
  for (x, y) in [(94.0, 52.0), (106.0, 61.0)] {
    expect chart_color(tab, "#old-chart", x + 1.8, y) == medal
  }
}

test "what isn't a wreck's number is refused with a reason, and stays there to correct" {
  set_time_limit(120s)
  tab = open_game(saved: one_chest_up())
  for typed in ["", "0", "10000", "-3", "2.5", "1e3", "five"] {
    tab.type(number_field, typed)
    expect text_of(tab, "#trip-refusal") == ""
    tab.click("Sail there")
    expect text_of(tab, "#trip-refusal, #purse") == "10,000 | {not_a_wreck}"
    expect tab.value(number_field) == typed
      and tab.attribute(number_field, "aria-invalid") == "true"
    expect text_of(tab, "#ship").starts_with("Wreck 1:")
    expect tab.stored(:local, "logbook") == one_chest_up()
  }

  sail_to(tab, " 1,234 ")
  expect wreck_summary(tab)
    == "Wreck 1234: the Golden Plover, lost in 1692 | 450 m | 3 of 3 | 10,000 | ×2 360 kg"
}
