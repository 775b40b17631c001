// One pass's close-up of one thing. It's turned so that the sonar is off to the left, and shadows
// fall to the right.
import ./logbook { Reading }
import ./pass { Pass }
import ./picture { Picture, echo_color }
import ./plane { Point }
import ./seabed { Seabed }
import ./shadows
import ./sonar { Beam }

// The size of a close-up, in meters.
pub const width = 14.0
pub const height = 6.0

// `along` is how far down the track the thing was abeam, and `range` is how far off it lay.
// `altitude` is the sonar's, above the sand that the thing is on.
pub data Look { pass: Pass, along: F64, range: F64, outward: Point, altitude: F64 }

pub fn Look.new(seabed: Seabed, pass: Pass, place: Point) -> Look {
  offset = place - pass.from.point()
  aside = offset.dot(pass.starboard())
  Look {
    pass,
    along: offset.dot(pass.ahead()),
    range: aside.abs(),
    outward: if aside < 0.0 { -pass.starboard() } else { pass.starboard() },
    altitude: pass.tow.altitude - seabed.level_at(place),
  }
}

// The range at the picture's left edge.
pub fn Look.near(self) -> F64 { max(@range - 2.5, 0.0).floor() }

// The range at which the picture or the sonar's reach ends.
pub fn Look.far(self) -> F64 { min(@near() + width, @pass.tow.reach) }

// The picture is clear wherever the pass didn't sweep.
pub fn Look.picture(self, seabed: Seabed) -> Picture {
  step = @pass.tow.detail_in_meters()
  var pixels = Picture(count_steps(width, step), count_steps(height, step))
  first = count_steps(@near(), step)
  downward = @outward.perpendicular().dot(@pass.ahead())
  for row in 0..pixels.height {
    along = @along + downward * ((F64(row) + 0.5) * step - height / 2.0)
    if not (0.0 <= along <= @pass.length()) { continue }
    beam = Beam { sonar: @pass.place(along), outward: @outward, tow: @pass.tow, step }
    for index, echo in sonar.ping(seabed, beam) {
      if beam.is_blind_at(index) or not (first <= index < first + pixels.width) { continue }
      strength = (echo?.strength else 0.0) * sonar.speckle(beam.place(index))
      pixels.set(index - first, row, echo_color(strength))
    }
  }

  pixels
}

fn count_steps(meters: F64, step: F64) -> Size { (meters / step).round().to_int_clamped(0, 10_000) }

// A height in meters. If the shadow ran out of the sonar's reach, the thing may be taller.
pub data Estimate { height: F64, is_cut_off: Bool }

pub fn Look.estimate(self, reading: Reading) -> Estimate {
  millimeters = shadows.height(sonar.to_millimeters(@altitude), reading.start, reading.tip)
  Estimate {
    height: F64(millimeters) / 1000.0,
    is_cut_off: F64(reading.tip) / 100.0 > @pass.tow.reach - 0.25,
  }
}

pub fn Estimate.label(self) -> Text {
  "{if @is_cut_off { "at least " } else { "" }}{@height.to_fixed(1)} m"
}
