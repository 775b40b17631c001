import test_tabs { css }
import ./playing { open_game, text_of }

with test_tabs

test "the manifest runs from heavy to light, and shows what to look for" {
  tab = open_game()
  expect tab.texts(css(".likeness small")) == [
    "×1 2,400 kg", "×3 1,500 kg", "×2 900 kg", "×3 600 kg", "×1 400 kg", "×4 220 kg", "×5 80 kg",
  ]
  expect text_of(tab, ".prize :is(h3, p)") == "Gold chest | 1.6 long, 0.9 m tall | 10,000 doubloons"
  expect tab.color_at(css(".prize canvas"), 28.0, 22.0).a == 255
  expect tab.color_at(css(".prize canvas"), 2.0, 2.0).a == 0
}
