// One pass's close-up of one thing. It's turned so that the sonar is off to the left, and shadows
// fall to the right.
import ./logbook { Reading }
import ./pass { Pass }
import ./picture { Picture, echo_color }
import ./plane { Point }
import ./ruler { Estimate, notch }
import ./seabed { Seabed, Thing }
import ./shadows
import ./sonar { Beam, Echo, to_millimeters }

// The size of a close-up, in meters.
pub const width = 14.0
pub const height = 6.0

// A ruler that ends within this many meters of something is taken to end on it.
const leeway = 0.25

// A shadow that's cast from within this many meters of a thing's full height is that of its top.
const top_depth = 0.1

// From a low tow, a well-laid ruler's plain height for a piece of cargo is never short by more than
// this many millimeters.
const most_short = 150

// `id` is the thing's place in the seabed's list. `along` is how far down the track it was abeam,
// and `range` is how far off it lay. `altitude` is the sonar's, above the sand that the thing is
// on. `guide_row` is the row of the picture that the dotted line runs along, which crosses the
// thing's summit.
pub data Look {
  id: Size,
  thing: Thing,
  pass: Pass,
  along: F64,
  range: F64,
  outward: Point,
  altitude: F64,
  guide_row: Int,
}

pub fn Look.new(seabed: Seabed, pass: Pass, id: Size) -> Look {
  require id < seabed.things.size

  thing = seabed.things[id]
  offset = thing.at - pass.from.point()
  aside = offset.dot(pass.starboard())
  outward = if aside < 0.0 { -pass.starboard() } else { pass.starboard() }
  below_edge = height / 2.0 + (thing.summit() - thing.at).dot(outward.perpendicular())
  Look {
    id,
    thing,
    pass,
    along: offset.dot(pass.ahead()),
    range: aside.abs(),
    outward,
    altitude: pass.tow.altitude - seabed.level_at(thing.at),
    guide_row: (below_edge / pass.tow.detail_in_meters()).floor().to_int_clamped(),
  }
}

// The range at the picture's left edge.
pub fn Look.near(self) -> F64 { max(@range - 2.5, 0.0).floor() }

// The range at which the picture or the sonar's reach ends.
pub fn Look.far(self) -> F64 { min(@near() + width, @pass.tow.reach) }

// How far down the picture the dotted line is, from 0 to 1.
pub fn Look.guide(self) -> F64 {
  (F64(@guide_row) + 0.5) * @pass.tow.detail_in_meters() / height
}

// The beam that draws a row of the picture, or none if that's beyond an end of the pass.
fn Look.beam(self, row: Int) -> Beam? {
  step = @pass.tow.detail_in_meters()
  downward = @outward.perpendicular().dot(@pass.ahead())
  along = @along + downward * ((F64(row) + 0.5) * step - height / 2.0)
  if not (0.0 <= along <= @pass.length()) { return none }
  Beam { sonar: @pass.place(along), outward: @outward, tow: @pass.tow, step }
}

// The picture is clear wherever the pass didn't sweep.
pub fn Look.picture(self, seabed: Seabed) -> Picture {
  step = @pass.tow.detail_in_meters()
  var pixels = Picture(count_steps(width, step), count_steps(height, step))
  first = count_steps(@near(), step)
  for row in 0..pixels.height {
    beam = @beam(row) else continue
    for index, echo in sonar.ping(seabed, beam) {
      if beam.is_blind_at(index) or not (first <= index < first + pixels.width) { continue }
      strength = (echo?.strength else 0.0) * sonar.speckle(beam.place(index))
      pixels.set(index - first, row, echo_color(strength))
    }
  }

  pixels
}

fn count_steps(meters: F64, step: F64) -> Size { (meters / step).round().to_int_clamped(0, 10_000) }

// Whether the ruler's midpoint is on a swept pixel of a shadow that runs unbroken from an echo of
// this thing. By shadows.horizon_lasts, that echo is from the point that casts it.
spec fn is_on_shadow_of(id: Size, reading: Reading, beam: Beam, echoes: [Echo?]) -> Bool {
  any step in 0..echoes.size {
    ruler.has_middle_on(reading, step, beam.tow)
      and not beam.is_blind_at(step)
      and any top in 0..step {
        echoes[top]?.thing == id and every dark in top + 1..=step { echoes[dark] is none }
      }
  }
}

// The height that a reading gives, or none if its midpoint isn't in a shadow that this thing casts
// on the dotted line. `seabed` is as this pass found it. This goes by the echoes, so a thing that
// lies in the dark isn't given away.
pub fn Look.estimate(self, reading: Reading, seabed: Seabed) -> Estimate? {
  claim (result is not none)
    == (@beam(@guide_row) is some(line)
      and is_on_shadow_of(@id, reading, line, sonar.ping(seabed, line)))

  // The height is that of the ruler as it was laid, so the bounds in ruler.stet hold for it.
  claim if result is some(given) {
    any is_cut: Bool {
      given == ruler.estimate(reading, @pass.tow, to_millimeters(@altitude), is_cut)
    }
  }

  beam = try @beam(@guide_row)
  echoes = sonar.ping(seabed, beam)
  caster = try find_caster(reading, beam, echoes)
  if echoes[caster]?.thing != @id { return none }

  tip = F64(reading.tip) / 100.0
  is_cut_short = tip > @far() - leeway
    or @is_below_top(beam.place(caster))
    or ends_on_thing(beam, echoes, tip)
    or @falls_short(reading, caster, echoes)
  ruler.estimate(reading, @pass.tow, to_millimeters(@altitude), is_cut_short)
}

// The step that casts the shadow under the ruler's midpoint, or none if no shadow is drawn there.
fn find_caster(reading: Reading, beam: Beam, echoes: [Echo?]) -> Size? {
  (nearer, further) = ruler.steps_under_middle(reading, beam.tow)
  step = if is_drawn_dark(beam, echoes, nearer) { nearer } else { further }
  if not is_drawn_dark(beam, echoes, step) { return none }
  echoes[..step].find_last_where(echo => echo is not none)
}

fn is_drawn_dark(beam: Beam, echoes: [Echo?], step: Int) -> Bool {
  0 <= step < echoes.size and echoes[step] is none and not beam.is_blind_at(step)
}

// Whether a place on the thing is a lower part of it, such as a round shoulder.
fn Look.is_below_top(self, place: Point) -> Bool {
  @thing.height_at(place) < @thing.height_at(@thing.summit()) - top_depth
}

// A shoulder, a rise in the sand and the notches each take a little off a height, and they can add
// up. This is whether a reading is too short, on a shadow where a well-laid one could be too.
fn Look.falls_short(self, reading: Reading, caster: Size, echoes: [Echo?]) -> Bool {
  :cargo(cargo) = @thing.shape else return false
  if @pass.tow != :low { return false }
  dark_steps = echoes[caster + 1..].find_where(echo => echo is not none) else return false

  // An edge that's halfway between two notches may go to the inner one.
  start = ((caster + 1) * @pass.tow.detail).ceil_div(notch) * notch
  tip = (caster + 1 + dark_steps) * @pass.tow.detail / notch * notch
  (altitude, least) = (to_millimeters(@altitude), to_millimeters(cargo.height) - most_short)
  shadows.height(altitude, min(start, tip), tip) < least
    and shadows.height(altitude, reading.start, reading.tip) < least
}

// Whether a shadow ends at about this range, on anything but sand.
fn ends_on_thing(beam: Beam, echoes: [Echo?], range: F64) -> Bool {
  for index in 1..echoes.size {
    is_tip = echoes[index - 1] is none and (F64(index) * beam.step - range).abs() < leeway
    if is_tip and echoes[index] is some(echo) and echo.thing is not none { return true }
  }

  false
}
