import test_tabs { css, role }
import ./helpers { line }
import ./logbook { Logbook, Reading }
import ./playing { finish_towing, open_game, pick, text_of, tow }
import ./saves { save_of }

with test_tabs

// On the first site there's a gold chest at (139, 80), and a squared rock at (132, 100).

test "a thing can't be picked until the sonar has heard it" {
  tab = open_game()
  pick(tab, 139.0, 80.0)
  expect tab.is_visible("No echo there. Pick a bright spot with a shadow, or drag to tow.")
  tow(tab, 125.0, 95.0, 155.0, 95.0)
  pick(tab, 139.0, 80.0)
  expect text_of(tab, "#studied") == "Contact 1"
}

test "a thing that two passes see is one contact, with a close-up from each" {
  tab = open_game()
  tow(tab, 125.0, 95.0, 155.0, 95.0)
  pick(tab, 139.0, 80.0)
  pick(tab, 132.0, 100.0)
  expect text_of(tab, "#studied") == "Contact 2"
  tow(tab, 149.0, 90.0, 149.0, 70.0)
  pick(tab, 140.0, 79.0)
  expect text_of(tab, "#studied") == "Contact 1"
  expect tab.texts(role(:tab)) == ["Pass 2 · 090°", "Pass 3 · 000°"]

  // The picture is 14 m wide, and 6.6 m into it is shadow only from the further of the two passes.
  picture = css(".close-up canvas")
  box = tab.bounding_box(picture)
  expect tab.is_visible("◂ sonar, 10 m")
  expect tab.color_at(picture, box.width * 6.6 / 14.0, box.height / 2.0).r > 60
  tab.click("Pass 2 · 090°")
  expect tab.is_visible("◂ sonar, 15 m")
  expect tab.color_at(picture, box.width * 6.6 / 14.0, box.height / 2.0).r < 15
}

test "the hull isn't a contact, and Next echo passes it by" {
  tab = open_game()
  tow(tab, 133.0, 141.0, 160.0, 141.0)
  pick(tab, 143.0, 133.0)
  expect tab.is_visible("That's her hull, and it's empty. The cargo spilled as she sank.")
  pick(tab, 138.0, 116.0)
  tab.click("Next echo")
  expect text_of(tab, "#studied") == "Contact 2"
  expect tab.texts(role(:tab)) == ["Pass 2 · 090°"] and tab.is_visible("◂ sonar, 4 m")
}

test "a reef isn't a contact, and picking it saves nothing" {
  tab = open_game()
  finish_towing()
  pick(tab, 71.0, 90.0)
  expect tab.is_visible("That's a reef. Tow on its far side to see what its shadow hides.")
  expect text_of(tab, "#studied, .contacts tbody tr") == "Find the gold"
  expect tab.stored(:local, "logbook") is none
}

test "a contact opens on the pass that she measured last" {
  var log = Logbook(1)
  for y in [95.0, 97.0, 99.0] { expect log.tow(line(135.0, y, 145.0, y)) }
  log.mark(9)
  (first, last) = each((0, 1), (2, 0))
  for pass in [last, first, last] { log.measure(9, Reading { pass, start: 1900, tip: 2000 }) }
  tab = open_game(saved: save_of(log))
  finish_towing()
  tab.click("Study contact 1")
  expect text_of(tab, "[role=tab][aria-selected=true]") == "Pass {last + 1} · 090°"
}
