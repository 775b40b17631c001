// A level bottom 5 m below the sonar, with posts on it at the given steps and heights.
fn bottom_with(posts: [(Int, Int)]) -> List<Millimeters> {
  var drops: List<Millimeters> = List.filled(40, 5000)
  for (step, tall) in posts { drops[step] = 5000 - tall }
  drops
}

fn dark_steps(drops: [Millimeters]) -> List<Int> {
  var steps = List<Int>()
  for step, is_dark in cast(drops) {
    if is_dark { steps.push(step) }
  }

  steps
}

expect cast([]).is_empty()
expect dark_steps(bottom_with([])).is_empty()

test "the same post casts a longer shadow further from the sonar" {
  expect dark_steps(bottom_with([(10, 1000)])) == [11, 12]
  expect dark_steps(bottom_with([(22, 1000)])) == [23, 24, 25, 26, 27]
}

test "a low post is lost in the shadow of a tall one" {
  expect dark_steps(bottom_with([(10, 2000), (12, 500)])) == [11, 12, 13, 14, 15, 16]
}

test "a post as high as the sonar hides all that's behind it" {
  expect dark_steps(bottom_with([(35, 5000)])) == [36, 37, 38, 39]
}

test "the floor of a pit is dark" { expect dark_steps(bottom_with([(20, -1000)])) == [20] }

expect height(5000, 20, 25) == 1000
expect height(5000, 20, 20) == 0
expect height(5000, 0, 0) == 0
