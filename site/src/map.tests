import test_tabs { wait }
import ./playing { finish_towing, is_swept, open_game }

with test_tabs

// The pass runs from (15, 115) to (135, 25), and (0.6, 0.8) points to starboard.
test "the boat paints a strip on each side as it arrives" {
  tab = open_game()
  wait(1s)
  expect is_swept(tab, 37.0, 111.0) and not is_swept(tab, 101.0, 63.0)
  finish_towing()
  expect is_swept(tab, 110.0, 75.0) and is_swept(tab, 80.0, 35.0)
  expect not is_swept(tab, 113.0, 79.0) and not is_swept(tab, 77.0, 31.0)
}
