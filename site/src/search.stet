// A search pattern, for a player who'd rather not draw her own lines.
import ./pass { Pass, Tow, Waypoint }

// Lines from side to side that cover the area, and then lines across those.
fn pattern(tow: Tow) -> List<Pass> {
  (rows, columns): (List<Int>, List<Int>) = match tow {
    :low => ([133, 80, 27], [144, 96, 48, 192])
    :high => ([120, 40], [120, 40, 200])
  }

  rows.map(y => Pass { from: Waypoint { x: 0, y }, to: Waypoint { x: 240, y }, tow })
    + columns.map(x => Pass { from: Waypoint { x, y: 160 }, to: Waypoint { x, y: 0 }, tow })
}

// The two ends are on one row or one column, and they count as between themselves.
fn is_between(place: Waypoint, one: Waypoint, other: Waypoint) -> Bool {
  min(one.x, other.x) <= place.x <= max(one.x, other.x)
    and min(one.y, other.y) <= place.y <= max(one.y, other.y)
}

// What's still to be towed of one of the pattern's lines. A pass along it carries it on if it
// leaves no gap, however far back it began.
fn rest_of(line: Pass, towed: [Pass]) -> Pass? {
  var reached = line.from
  for pass in towed {
    leaves_no_gap = pass.tow == line.tow and is_between(pass.from, line.from, reached)
    if leaves_no_gap and is_between(pass.to, reached, line.to) { reached = pass.to }
  }

  if reached == line.to { none } else { Pass { ..line, from: reached } }
}

// The rest of the first line of the pattern that isn't finished, cut short if it has to be.
pub fn next_line(towed: [Pass], tow: Tow, meters_left: Int) -> Pass? {
  (try pattern(tow).filter_map(line => rest_of(line, towed)).first()).limited_to(meters_left)
}
