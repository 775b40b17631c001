import test_tabs { TestColor }
import ./helpers { seabed_of }
import ./logbook { Logbook }
import ./playing { map_canvas, map_color, open_game, pick, plot, tow }
import ./saves { save_of }

with test_tabs

// The marks on the map are white or turquoise, and nothing that the sonar paints has so much blue.
fn is_mark(color: TestColor) -> Bool { color.b > 190 and color.b >= color.r }

test "a contact is ringed where the thing lies, and not where the click was" {
  tab = open_game()
  tow(tab, 125.0, 95.0, 155.0, 95.0)
  expect not is_mark(map_color(tab, 139.0 + 2.6, 79.8))
  pick(tab, 141.0, 82.0)
  for side in [-2.6, 2.6] { expect is_mark(map_color(tab, 139.0 + side, 79.8)) }
}

// The label is 14 m up the current from the hull. This looks at its edge, beside the words.
test "the wreck is labeled only once the sonar has heard it" {
  tab = open_game()
  expect not is_mark(map_color(tab, 147.6, 148.2))
  tow(tab, 133.0, 141.0, 160.0, 141.0)
  expect is_mark(map_color(tab, 147.6, 148.2))
}

test "the arrow for a current that runs north has its head at the top" {
  tab = open_game()
  tow(tab, 125.0, 95.0, 155.0, 95.0)
  widths = [15.0, 26.0].map(y => {
    List.filled_by(18, x => tab.color_at(map_canvas, 12.0 + F64(x), y)).count(it => it.g > 140)
  })

  expect widths[0] > widths[1] > 0
}

test "a line that's being plotted shows the strip that it would sweep" {
  tab = open_game()
  plot(tab, 180.0, 110.0, 230.0, 110.0)
  open_sea = map_color(tab, 170.0, 150.0)
  expect map_color(tab, 190.0, 137.0) != open_sea and map_color(tab, 190.0, 139.0) == open_sea
}

test "the cross is drawn where it's steered, and a map that's zoomed in follows it" {
  tab = open_game(saved: save_of(Logbook(1)))
  tab.press_in(map_canvas, "enter")
  for key in ["right", "right", "down"] { tab.press(key) }
  expect is_mark(map_color(tab, 130.0, 85.0)) and not is_mark(map_color(tab, 120.0, 80.0))
  for key in ["+", "right", "right"] { tab.press(key) }
  expect is_mark(map_color(tab, 120.0, 80.0))
}

// The label is 14 m up the current from the hull. This looks for a clear row along each edge.
test "on a phone, neither the current's legend nor the scale covers the wreck's label" {
  set_time_limit(120s)
  site = each(3, 59)
  tab = open_game(saved: save_of(Logbook(site)))
  tab.resize(390, 800)
  bottom = seabed_of(site)
  hull = bottom.sinking_point
  tow(tab, hull.x - 15.0, hull.y - 15.0, hull.x + 15.0, hull.y - 15.0)
  middle = (hull - bottom.current * 14.0) * (tab.bounding_box(map_canvas).width / 240.0)
  for across in -30..=30 by 10 {
    for side in [-1.0, 1.0] {
      expect [7.0, 8.0].any(out => {
        color = tab.color_at(map_canvas, middle.x + F64(across), middle.y + side * out)
        (color.r, color.g, color.b) == (0xf2, 0xf6, 0xf7)
      })
    }
  }
}
