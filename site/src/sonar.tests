import ./helpers { seabed_of, seabed_with }
import ./plane { direction, point }
import ./seabed { SiteNumber }

// The ranges that are dark, to a sonar at (100, y) that looks south.
fn dark_ranges(seabed: Seabed, y: F64, tow: Tow) -> List<F64> {
  beam = Beam { sonar: point(100.0, y), outward: point(0.0, 1.0), tow, step: 0.05 }
  var ranges = List<F64>()
  for index, echo in ping(seabed, beam) {
    if echo is none { ranges.push(F64(index) * 0.05) }
  }

  ranges
}

// A crate is 1.4 m tall, and its far edge is 0.5 m past its middle. So from 5 m up and 15 m off,
// its shadow runs from 15.5 m to 15.5 × 5 ÷ 3.6 m.
test "a crate's shadow follows from its height and from where the sonar is" {
  seabed = seabed_with([(:cargo(:crate), 100.0, 80.0)])
  (y, tow, start, tip) =
    each((65.0, Tow.low, 15.5, 21.53), (72.0, Tow.low, 8.5, 11.81), (65.0, Tow.high, 15.5, 18.79))

  dark = dark_ranges(seabed, y, tow)
  expect dark[0].is_near(start, 0.06)
  expect dark[dark.size - 1].is_near(tip, 0.3)
}

test "a cannon behind a crate sends no echo, until the sonar goes round to its other side" {
  seabed = seabed_with([(:cargo(:crate), 100.0, 80.0), (:cargo(:cannon), 100.0, 83.0)])
  (y, south, heard) = each((62.0, 1.0, false), (98.0, -1.0, true))
  beam = Beam { sonar: point(100.0, y), outward: point(0.0, south), tow: :low, step: 0.05 }
  expect ping(seabed, beam).any(echo => echo is some(it) and it.thing == 1) == heard
}

// The slow, plain way to find the bottom, which asks every thing about every place.
fn true_height(seabed: Seabed, spot: Point) -> F64 {
  seabed.sand_at(spot) + seabed.things.sum(thing => thing.height_at(spot))
}

test "a step is dark just if a ray from the sonar hits the true bottom first" (
  site: SiteNumber,
  choice: u8,
  angle: u8,
  tow: Tow,
) {
  seabed = seabed_of(site)
  outward = direction(F64(angle))
  target = seabed.things[Int(choice) % seabed.things.size]
  beam = Beam { sonar: target.at - outward * 14.0, outward, tow, step: 0.2 }
  echoes = ping(seabed, beam)
  heights = List.filled_by(echoes.size, index => true_height(seabed, beam.place(index)))
  for far in 2..echoes.size {
    var clearance = F64.infinity()
    for near in 1..far {
      ray = tow.altitude + (heights[far] - tow.altitude) * F64(near) / F64(far)
      clearance = min(clearance, ray - heights[near])
    }

    // The sonar works in whole millimeters, so a ray that's closer than that may go either way.
    if clearance.abs() > 0.001 { expect (echoes[far] is none) == (clearance < 0.0) }
  }
}
