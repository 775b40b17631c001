// One pass's close-up of one thing. It's turned so that the sonar is off to the left, and shadows
// fall to the right.
import ./logbook { Reading }
import ./pass { Pass }
import ./picture { Picture, echo_color }
import ./plane { Point }
import ./ruler { Estimate }
import ./seabed { Seabed }
import ./sonar { Beam }

// The size of a close-up, in meters.
pub const width = 14.0
pub const height = 6.0

// A ruler that ends within this many meters of something is taken to end on it.
const leeway = 0.25

// `along` is how far down the track the thing was abeam, and `range` is how far off it lay.
// `altitude` is the sonar's, above the sand that the thing is on.
pub data Look { pass: Pass, along: F64, range: F64, outward: Point, altitude: F64 }

pub fn Look.new(seabed: Seabed, pass: Pass, place: Point) -> Look {
  offset = place - pass.from.point()
  aside = offset.dot(pass.starboard())
  Look {
    pass,
    along: offset.dot(pass.ahead()),
    range: aside.abs(),
    outward: if aside < 0.0 { -pass.starboard() } else { pass.starboard() },
    altitude: pass.tow.altitude - seabed.level_at(place),
  }
}

// The range at the picture's left edge.
pub fn Look.near(self) -> F64 { max(@range - 2.5, 0.0).floor() }

// The range at which the picture or the sonar's reach ends.
pub fn Look.far(self) -> F64 { min(@near() + width, @pass.tow.reach) }

// The beam that draws a row of the picture, or none if that's beyond an end of the pass.
fn Look.beam(self, row: Int) -> Beam? {
  step = @pass.tow.detail_in_meters()
  downward = @outward.perpendicular().dot(@pass.ahead())
  along = @along + downward * ((F64(row) + 0.5) * step - height / 2.0)
  if not (0.0 <= along <= @pass.length()) { return none }
  Beam { sonar: @pass.place(along), outward: @outward, tow: @pass.tow, step }
}

// The picture is clear wherever the pass didn't sweep.
pub fn Look.picture(self, seabed: Seabed) -> Picture {
  step = @pass.tow.detail_in_meters()
  var pixels = Picture(count_steps(width, step), count_steps(height, step))
  first = count_steps(@near(), step)
  for row in 0..pixels.height {
    beam = @beam(row) else continue
    for index, echo in sonar.ping(seabed, beam) {
      if beam.is_blind_at(index) or not (first <= index < first + pixels.width) { continue }
      strength = (echo?.strength else 0.0) * sonar.speckle(beam.place(index))
      pixels.set(index - first, row, echo_color(strength))
    }
  }

  pixels
}

fn count_steps(meters: F64, step: F64) -> Size { (meters / step).round().to_int_clamped(0, 10_000) }

// The height that a reading gives. `seabed` is as this pass found it.
pub fn Look.estimate(self, reading: Reading, seabed: Seabed) -> Estimate {
  tip = F64(reading.tip) / 100.0
  is_cut_short = tip > @far() - leeway or @ends_on_thing(tip, seabed)
  ruler.estimate(reading, @pass.tow, sonar.to_millimeters(@altitude), is_cut_short)
}

// Whether a shadow along the middle of the picture ends at about this range, on anything but sand.
// It goes by the echoes, so a thing that lies in the dark isn't given away.
fn Look.ends_on_thing(self, range: F64, seabed: Seabed) -> Bool {
  beam = @beam(count_steps(height / 2.0, @pass.tow.detail_in_meters())) else return false

  // A ping is slow, and most shadows end far from everything.
  tip = beam.sonar + beam.outward * range
  if seabed.things.all(it => (it.at - tip).length() > it.shape.radius() + leeway) { return false }

  echoes = sonar.ping(seabed, beam)
  for index in 1..echoes.size {
    is_tip = echoes[index - 1] is none and (F64(index) * beam.step - range).abs() < leeway
    if is_tip and echoes[index] is some(echo) and echo.thing is not none { return true }
  }

  false
}
