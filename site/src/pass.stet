// A pass is one straight tow of the sonar.
import json { Json }
import ./plane { Point, point }

// In meters, how far above the mean level of the sand the sonar flies, and how far it reaches to
// each side. The finest detail that it shows is in centimeters.
pub table Tow | label: Str      | altitude: F64 | reach: F64 | detail: Size {
  low         | "Low and sharp" | 5.0           | 28.0       | 5
  high        | "High and wide" | 8.0           | 44.0       | 20
}

pub Tow is Json

pub fn Tow.detail_in_meters(self) -> F64 { F64(@detail) / 100.0 }

// A side-scan sonar can't see the strip beneath it, which is this wide on each side.
pub fn Tow.blind_range(self) -> F64 { @altitude * 0.2 }

// A place in the search area, in whole meters.
pub data Waypoint { x: Int, y: Int } where 0 <= x <= 240 and 0 <= y <= 160
pub Waypoint is Json

pub fn Waypoint.nearest(spot: Point) -> Waypoint {
  Waypoint { x: spot.x.round().to_int_clamped(0, 240), y: spot.y.round().to_int_clamped(0, 160) }
}

pub fn Waypoint.point(self) -> Point { point(F64(@x), F64(@y)) }

pub data Pass { from: Waypoint, to: Waypoint, tow: Tow } where from != to
pub Pass is Json

// This is none if the two ends are nearest to the same waypoint.
pub fn Pass.between(start: Point, end: Point, tow: Tow) -> Pass? {
  (from, to) = (Waypoint.nearest(start), Waypoint.nearest(end))
  if from == to { none } else { Pass { from, to, tow } }
}

pub fn Pass.length(self) -> F64 { (@to.point() - @from.point()).length() }

// The length to the nearest meter, which is what the pass costs.
pub fn Pass.meters(self) -> Size { @length().round().to_int_clamped(0, 1000) }

// These two are arrows 1 long.
pub fn Pass.ahead(self) -> Point { (@to.point() - @from.point()) / @length() }
pub fn Pass.starboard(self) -> Point { @ahead().perpendicular() }

// The place that's `along` meters down the track, and `aside` meters to starboard of it.
pub fn Pass.place(self, along: F64, aside: F64 = 0.0) -> Point {
  @from.point() + @ahead() * along + @starboard() * aside
}

// The corners of what's swept between two distances down the track, with the leading pair first.
pub fn Pass.strip(self, start: F64, end: F64) -> List<Point> {
  reach = @tow.reach
  [@place(end, -reach), @place(end, reach), @place(start, reach), @place(start, -reach)]
}

// As much of the pass as this many meters pay for, or none if that's nothing.
pub fn Pass.limited_to(self, meters: Int) -> Pass? {
  claim if result is some(kept) { kept.meters() <= meters }
  claim if result is some(kept) { kept.from == @from and kept.tow == @tow }
  claim if @meters() <= meters { result == self }

  if @meters() <= meters { return self }

  // The end moves to a waypoint, which may be a little further than was asked for.
  for length in reverse 1..=meters {
    shorter = Pass.between(@from.point(), @place(F64(length)), @tow) else continue
    if shorter.meters() <= meters { return shorter }
  }

  none
}

test "heading east, starboard is south" {
  pass = Pass.between(point(10.2, 20.0), point(300.0, 19.8), :low) else panic("the ends differ")
  expect pass.meters() == 230
  expect pass.place(5.0, aside: 3.0) == point(15.0, 23.0)
}

// The logbook's claims on towing rest on this.
test "a pass costs its length, to the nearest meter" (pass: Pass) {
  squared = (pass.to.x - pass.from.x).pow(2) + (pass.to.y - pass.from.y).pow(2)
  expect (2 * pass.meters() - 1).pow(2) < 4 * squared < (2 * pass.meters() + 1).pow(2)
}

test "a pass that's cut short keeps its heading, and uses nearly all that's left" (
  pass: Pass,
  left: u8,
) {
  kept = pass.limited_to(left)
  expect (kept?.meters() else 0) >= min(pass.meters(), Int(left)) - 2
  if kept is some(shorter) {
    expect (shorter.to.point() - pass.from.point()).dot(pass.starboard()).abs() < 0.71
  }
}

expect Pass.between(point(0.0, 0.0), point(30.0, 40.0), :low)?.meters() == 50
expect Pass.between(point(-9.0, 5.0), point(-2.0, 5.0), :low) is none
