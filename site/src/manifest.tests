import test_tabs { css, wait }
import ./logbook { Logbook }
import ./playing { open_game, text_of }
import ./saves { save_of }

with test_tabs

test "the manifest runs from heavy to light, and shows what to look for" {
  tab = open_game()
  expect tab.texts(css(".likeness small")) == [
    "×1 2,400 kg", "×3 1,500 kg", "×2 900 kg", "×3 600 kg", "×1 400 kg", "×4 220 kg", "×5 80 kg",
  ]
  expect text_of(tab, ".prize :is(h3, p)") == "Gold chest | 1.6 long, 0.9 m tall | 10,000 doubloons"
  expect tab.color_at(css(".prize canvas"), 28.0, 22.0).a == 255
  expect tab.color_at(css(".prize canvas"), 2.0, 2.0).a == 0
}

test "a later wreck has its own manifest, which the story and the divers follow" {
  var log = Logbook(3)
  log.mark(8)
  tab = open_game(saved: save_of(log))
  expect text_of(tab, "li :is(small, h3)")
    == "×1 2,460 kg | Anchor | ×1 1,480 kg | Cannon | ×4 1,010 kg | Gold chest | ×1 590 kg | "
      + "Ship's bell | ×3 380 kg | Silver bars | ×5 205 kg | Olive jar | ×2 70 kg | Tallow crate"
  expect text_of(tab, "#story").contains("with 4 chests of gold")
  expect tab.is_visible("Dive on your best 3,")
  tab.click("Study contact 1")
  tab.click("Dive on it")
  wait(2s)
  expect tab.is_visible("Still stacked, and still bright. The gold lies back up the current.")
}
