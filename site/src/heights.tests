fn plain(height: Int, tow: Tow = :low) -> Height {
  Height { tow, estimate: Estimate { height, may_be_taller: false } }
}

fn at_least(height: Int) -> Height {
  Height { tow: :low, estimate: Estimate { height, may_be_taller: true } }
}

fn listed(heights: [Height]) -> Text? { best(heights)?.label() }

expect listed([]) is none

test "the greatest least height is listed, until a plain one comes within 0.3 m of it" {
  expect listed([at_least(1200), at_least(400)]) == "at least 1.2 m"
  expect listed([at_least(1200), at_least(400), plain(900)]) == "at least 1.2 m"
  expect listed([at_least(1200), at_least(400), plain(1000)]) == "1.0 m"
}

test "a low tow's plain height comes before a high tow's, and then the later pass's" {
  expect listed([plain(900), plain(800, :high)]) == "0.9 m"
  expect listed([plain(900), plain(800, :high), plain(1000)]) == "1.0 m"
  expect listed([plain(900, :high), plain(800, :high)]) == "0.8 m"
}

// The first two are 251 mm apart, and the second two 349 mm.
test "two heights disagree by how they're shown" {
  expect listed([plain(949), at_least(1200)]) == "at least 1.2 m"
  expect listed([plain(850), at_least(1199)]) == "0.9 m"
}

test "a least height is compared with the chosen plain one, and not with the others" {
  expect listed([plain(900), plain(1200, :high), at_least(1200)]) == "at least 1.2 m"
  expect listed([plain(500), plain(1000), at_least(1200)]) == "1.0 m"
}
