// One ping of the sonar: it takes the true profile of the bottom, and casts the shadows on it.
import shading
import ./pass { Tow }
import ./plane { Point }
import ./seabed { Seabed }
import ./shadows { Millimeters }

// A beam starts beneath the sonar, and has an echo for each `step` meters along `outward`.
pub data Beam { sonar: Point, outward: Point, tow: Tow, step: F64 }

// A strength of about 1 is that of level sand. `thing` is what the sound came back from, unless
// that was sand.
pub data Echo { strength: F64, thing: Size? }

// The bottom at one step of a beam.
data Ground { height: F64, thing: Size? }

// Rock, wood and metal all echo this strongly, so brightness gives nothing away.
const solid_hardness = 1.4

pub fn Beam.place(self, index: Int) -> Point { @sonar + @outward * (F64(index) * @step) }

pub fn Beam.is_blind_at(self, index: Int) -> Bool { F64(index) * @step < @tow.blind_range() }

// The echo from each step of a beam, which is none in a shadow.
pub fn ping(seabed: Seabed, beam: Beam) -> List<Echo?> {
  bottom = profile(seabed, beam)
  is_dark = shadows.cast(bottom.map(ground => to_millimeters(beam.tow.altitude - ground.height)))
  var echoes = List<Echo?>(), ringing = 0.0
  for index, ground in bottom {
    slope = (ground.height - bottom[max(index - 1, 0)].height) / beam.step
    hardness = if ground.thing is none {
      seabed.hardness_at(beam.place(index))
    } else {
      solid_hardness
    }

    // A loud echo rings on for a few steps, which brightens the side that faces the sonar.
    ringing = max(hardness * facing(slope, F64(index) * beam.step, beam.tow), ringing * 0.6)
    echoes.push(if is_dark[index] { none } else { Echo { strength: ringing, thing: ground.thing } })
  }

  echoes
}

pub fn to_millimeters(meters: F64) -> Millimeters {
  (meters * 1000.0).round().to_int_clamped(-1_000_000, 1_000_000)
}

// How much louder than level ground a slope is. Far out the sound only grazes the bottom, and small
// slopes count for more.
fn facing(slope: F64, range: F64, tow: Tow) -> F64 {
  tilt = slope * (0.5 + 0.5 * range / tow.altitude)
  1.0 + 0.9 * tilt / (0.8 + tilt.abs())
}

fn profile(seabed: Seabed, beam: Beam) -> List<Ground> {
  count = (beam.tow.reach / beam.step).round().to_int_clamped(0, 10_000)
  var bottom = List.filled_by(count, index => {
    Ground { height: seabed.sand_at(beam.place(index)), thing: none }
  })

  for id, thing in seabed.things {
    (offset, radius) = (thing.at - beam.sonar, thing.shape.radius())
    if offset.cross(beam.outward).abs() > radius { continue }
    first = ((offset.dot(beam.outward) - radius) / beam.step).to_int_clamped(0, count)
    end = ((offset.dot(beam.outward) + radius) / beam.step + 1.0).to_int_clamped(0, count)
    for index in first..end {
      rise = thing.height_at(beam.place(index))
      if rise > 0.0 {
        bottom[index] = Ground { height: bottom[index].height + rise, thing: id }
      }
    }
  }

  bottom
}

// Sound scatters unevenly, which gives a sonar picture its grain. This is about 1.
pub fn speckle(place: Point) -> F64 {
  seed = (place.x * 7919.0 + place.y * 1_299_709.0).to_int_clamped(-1_000_000_000, 1_000_000_000)
  0.72 + 0.56 * F64(shading.random(seed))
}
