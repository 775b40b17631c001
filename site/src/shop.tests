import test_tabs { css, wait }
import ./playing {
  dive, dive_offer, draw_chart, finish_towing, open_game, pick, plot, sail_on, text_of, tow,
  towing_offer,
}
import ./saves { on_wreck }

with test_tabs

const limits = "A wreck allows 1,200 m in all. | A wreck allows 5 dives in all."

test "a new player can buy nothing" {
  tab = open_game()
  expect text_of(tab, ".shop small") == limits
  tab.click(each(towing_offer, dive_offer))
  expect text_of(tab, ".gauges dd") == "1,050 m | 5 of 5 | 0"
}

test "she can buy up to 1,200 m and five dives, and what she doesn't use is lost" {
  set_time_limit(120s)
  tab = open_game(saved: on_wreck(2, purse: 28_000))
  expect text_of(tab, ".gauges dd, .shop small") == "450 m | 3 of 3 | 28,000"
  for _ in 0..3 { tab.click(towing_offer) }
  expect text_of(tab, ".gauges dd") == "1,050 m | 3 of 3 | 25,000"
  for _ in 0..2 { tab.click(dive_offer) }
  expect text_of(tab, ".gauges dd") == "1,050 m | 5 of 5 | 20,000"

  tow(tab, 100.0, 100.0, 200.0, 100.0)
  for button in [towing_offer, dive_offer] { tab.click(button) }
  expect text_of(tab, ".shop small") == limits
  expect tab.is_visible("Nothing was bought. A wreck allows 1,200 m in all.")
  expect tab.is_visible("Nothing was bought. A wreck allows 5 dives in all.")
  tab.reload()
  expect text_of(tab, ".gauges dd") == "950 m | 5 of 5 | 20,000"

  draw_chart(tab)
  expect text_of(tab, "#total strong, #account li") == "0 doubloons | Spent 8,000 | Profit −8,000"
  tab.click("Sail to the next wreck")
  expect text_of(tab, ".gauges dd") == "450 m | 3 of 3 | 20,000"
}

test "two tabs don't spend a doubloon twice, and a find can be spent at once" {
  set_time_limit(120s)
  first = open_game()
  tow(first, 125.0, 95.0, 155.0, 95.0)
  dive(first, 139.0, 92.0)
  sail_on(first)
  second = open_game()
  for tab in [first, second] { tab.click(dive_offer) }
  for tab in [first, second] { expect text_of(tab, ".gauges dd") == "450 m | 4 of 4 | 500" }
  expect second.is_visible("Nothing was bought. It costs 2,500, and you have 500.")
  second.close()

  first.click(towing_offer)
  expect first.is_visible("Nothing was bought. It costs 1,000, and you have 500.")
  tow(first, 85.0, 130.0, 105.0, 130.0)
  dive(first, 91.0, 117.0)
  expect text_of(first, ".gauges dd") == "430 m | 3 of 4 | 10,500"
  first.click(towing_offer)
  expect text_of(first, ".gauges dd") == "630 m | 3 of 4 | 9,500"
}

test "a refusal's toast doesn't cover the shop" {
  tab = open_game(saved: on_wreck(2, purse: 1500))
  finish_towing()
  for target in ["Next echo", dive_offer, dive_offer, towing_offer] { tab.click(target) }
  expect text_of(tab, ".gauges dd") == "650 m | 3 of 3 | 500"
}

test "a double click, or Enter held down, buys once" {
  tab = open_game(saved: on_wreck(2, purse: 9000))
  if each(true, false) {
    tab.double_click(towing_offer)
  } else {
    tab.focus(towing_offer)
    tab.key_down("enter")
    tab.key_repeat("enter")
    tab.key_up("enter")
  }

  expect text_of(tab, ".gauges dd") == "650 m | 3 of 3 | 8,000"
}

test "when the towing runs out, more is offered beside the map" {
  tab = open_game(saved: on_wreck(2, purse: 9000))
  offer = css(".sea .offer")
  tab.click("Tow a search line")
  expect tab.count(offer) == 0
  tab.click("Tow a search line")
  plot(tab, 10.0, 20.0, 230.0, 20.0)
  tab.pointer_up()
  expect tab.is_visible(
    "There's no towing left. Buy more, or choose your dives from what you've seen."
  )
  tab.click(offer)
  expect text_of(tab, ".gauges dd") == "200 m | 3 of 3 | 8,000" and tab.count(offer) == 0
}

test "when the dives run out, another is offered at the contact" {
  set_time_limit(120s)
  tab = open_game(saved: on_wreck(2))
  offer = css(".panel .offer")
  tow(tab, 85.0, 130.0, 115.0, 130.0)
  for (x, y) in [(91.0, 117.0), (97.0, 115.0), (96.0, 126.0)] {
    expect tab.count(offer) == 0
    dive(tab, x, y)
  }

  pick(tab, 103.0, 115.0)
  expect not tab.is_visible("Dive on it")
  tab.click(offer)
  wait(1s)
  dive(tab, 103.0, 115.0)
  tab.click("No dives left: draw the chart")
  expect text_of(tab, "#verdict, #total, #account li")
    == "All the gold came up | 30,100 doubloons of a possible 38,000 | Spent 2,500 | Profit 27,600"
  expect text_of(tab, "#purse") == "27,600"
}
