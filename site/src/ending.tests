import test_tabs { BrowserTab }
import ./chart_layout
import ./helpers { seabed_of }
import ./playing {
  chart_color, dive, draw_chart, finish_towing, is_swept, medal, open_game, pick, red_cross,
  text_of, tow, wait_for_download,
}
import ./saves { charted, save_of }

with test_tabs

// This raises two chests, some silver and the bell, and wastes a dive on a rock.
fn play_five_dives() -> BrowserTab {
  tab = open_game()
  tow(tab, 133.0, 104.0, 133.0, 66.0)
  for (x, y) in [(139.0, 80.0), (139.0, 92.0), (121.0, 85.0), (125.0, 72.0), (127.0, 81.0)] {
    dive(tab, x, y)
  }

  tab
}

test "after five dives there are no more, and the finds are added up" {
  set_time_limit(120s)
  tab = play_five_dives()
  pick(tab, 117.0, 85.0)
  expect text_of(tab, "#studied") == "Contact 6" and not tab.is_visible("Dive on it")
  tab.click("No dives left: draw the chart")
  expect text_of(tab, "#finds li")
    == "Gold chest 10,000 | Silver bars 3,000 | Rock 0 | Ship's bell 5,000 | Gold chest 10,000"
  expect text_of(tab, "#total") == "28,000 doubloons of a possible 38,000"
  expect text_of(tab, "#verdict") == "2 of the 3 chests came up"
}

test "ending early asks first, and a reload doesn't bring the dives back" {
  tab = open_game()
  tab.click("Draw the chart")
  expect tab.is_visible("Give up 5 dives?")
  tab.click("Keep searching")
  expect tab.is_visible("Tow a search line")
  draw_chart(tab)
  tab.reload()
  expect not tab.is_visible("Tow a search line") and tab.is_visible("You made no dives.")
  expect text_of(tab, "#verdict") == "The sea keeps her gold"
}

test "the next wreck starts with a clean map and its own allowances" {
  set_time_limit(120s)
  tab = play_five_dives()
  expect is_swept(tab, 150.0, 90.0)
  tab.click("Draw the chart")
  tab.click("Sail to the next wreck")
  finish_towing()
  expect text_of(tab, "#ship") == "Wreck 2: the Golden Plover, lost in 1756"
  expect text_of(tab, ".gauges dd, #studied") == "450 m | 3 of 3 | 28,000 | Find the gold"
  expect is_swept(tab, 110.0, 75.0) and not is_swept(tab, 150.0, 90.0)
}

test "the chart marks a find, a wasted dive and the gold that was missed, and can be saved" {
  set_time_limit(120s)
  tab = play_five_dives()
  tab.click("Draw the chart")
  expect chart_color(tab, "#chart", 139.0 + 1.8, 79.8) == medal
  expect chart_color(tab, "#chart", 121.1 + 1.8, 84.9) == (0xb9, 0xb9, 0xb9)
  expect chart_color(tab, "#chart", 116.6, 85.5) == red_cross
  tab.click("Save the chart as a picture")
  wait_for_download(tab)
  expect tab.downloads().size == 1
  file = tab.downloads()[0]
  expect file.name == "Santa Marisol.png" and file.body[1..4] == "PNG".bytes
}

// On wreck 2, the end of the gold's label lies over a reef, and the paper's red is over 220.
test "the chart draws an arc through a piece's ring, and leaves a reef blank around a label" {
  set_time_limit(120s)
  tab = open_game(saved: save_of(charted(2)))
  tab.resize(1920, 1300)
  seabed = seabed_of(2)
  for jar in seabed.things.filter(it => it.shape is :cargo(:jar)) {
    expect [-0.2, 0.0, 0.2].any(
      south => chart_color(tab, "#chart", jar.at.x, jar.at.y + south).0 < 210
    )
  }

  label = chart_layout.weight_labels(seabed)[1]
  for (aside, is_blank) in [(0.0, true), (4.0, false)] {
    places = List.filled_by(12, step => {
      label.middle + label.way * 17.8 + seabed.current * (aside + F64(step - 6) * 0.2)
    })

    expect places.all(it => chart_color(tab, "#chart", it.x, it.y).0 > 220) == is_blank
  }
}
