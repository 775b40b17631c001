// A search pattern, for a player who'd rather not draw her own lines.
import ./pass { Pass, Tow, Waypoint }

// Lines from side to side that cover the area, and then lines across those.
fn pattern(tow: Tow) -> List<Pass> {
  (rows, columns): (List<Int>, List<Int>) = match tow {
    :low => ([133, 80, 27], [144, 96, 48, 192])
    :high => ([120, 40], [120, 40, 200])
  }

  rows.map(y => Pass { from: Waypoint { x: 0, y }, to: Waypoint { x: 240, y }, tow })
    + columns.map(x => Pass { from: Waypoint { x, y: 160 }, to: Waypoint { x, y: 0 }, tow })
}

// The first line of the pattern that hasn't been towed, cut short if it has to be.
pub fn next_line(towed: [Pass], tow: Tow, meters_left: Int) -> Pass? {
  (try pattern(tow).first_where(line => not towed.has(line))).limited_to(meters_left)
}

test "the pattern uses up an allowance without repeating itself" (tow: Tow) {
  var towed = List<Pass>(), left = 950
  while next_line(towed, tow, left) is some(line) {
    expect not towed.has(line)
    towed.push(line)
    left -= line.meters()
  }

  expect left == 0
}
