import ./cargo { Cargo }
import ./contacts
import ./helpers { line, seabed_of, seabed_with, shade_at }
import ./logbook { Logbook }
import ./pass { Tow }
import ./plane { direction, point }
import ./seabed { Layout, SiteNumber, lay_out }
import ./shapes { Shape, Stone }

// Does what a careful player would: lays the ruler along the dotted line, over the longest shadow
// there.
fn read_shadow(look: Look, seabed: Seabed) -> Reading {
  pixels = look.picture(seabed)
  is_dark = List.filled_by(pixels.width, x => shade_at(pixels, x, look.guide_row) == :black)
  var start = 0, tip = 0, run_start = 0
  for x, dark in is_dark {
    if not dark { run_start = x + 1 }
    if x + 1 - run_start > tip - start { (start, tip) = (run_start, x + 1) }
  }

  Reading { pass: 0, start: centimeters(look, start), tip: centimeters(look, tip) }
}

fn centimeters(look: Look, column: Int) -> u16 {
  u16(count_steps(look.near() + F64(column) * look.pass.tow.detail_in_meters(), 0.01))
}

fn estimate_of(look: Look, reading: Reading, seabed: Seabed) -> Estimate {
  look.estimate(reading, seabed) else panic("a well-laid ruler has to count")
}

type Range = Int where 8 <= it <= 17

test "from a low tow on any heading, the picture gives a piece's height to within 15 cm" (
  site: SiteNumber,
  cargo: Cargo,
  angle: u8,
  range: Range,
) {
  seabed = Seabed { ..seabed_with([(:cargo(cargo), 100.0, 80.0)]), site }
  ahead = direction(F64(angle))
  abeam = point(100.0, 80.0) + ahead.perpendicular() * F64(range)
  pass = Pass.between(abeam - ahead * 30.0, abeam + ahead * 30.0, :low) else panic("it's 60 m long")
  look = Look(seabed, pass, 0)
  reading = read_shadow(look, seabed)
  estimate = estimate_of(look, reading, seabed)
  row = pass.place(look.along) + look.outward.perpendicular() * ((look.guide() - 0.5) * height)

  // The last lit step may fall just on an edge, so this looks a hair to each side of it.
  last_lit = F64(reading.start) / 100.0 - 0.05
  true_heights =
    [-1e-6, 1e-6].map(hair => seabed.things[0].height_at(row + look.outward * (last_lit + hair)))

  // Seen end on, an anchor's stock may throw its shadow on its own shank, and not on the sand.
  tip = row + look.outward * (F64(reading.tip) / 100.0)
  if cargo == :anchor and seabed.things[0].height_at(tip) > 0.0 { return }
  expect true_heights.any(it => estimate.meters().is_near(it, 0.15))

  // A cannon's shadow may be cast by a trunnion, which is only half its height. Any other least
  // height is one that couldn't keep to the bound.
  is_close = (estimate.height - sonar.to_millimeters(cargo.height)).abs() <= 150
  if estimate.may_be_taller {
    is_from_low_down = cargo == :cannon and true_heights.any(it => it < cargo.height - 0.1)
    expect is_from_low_down or not is_close
  } else {
    expect is_close
  }
}

test "from a low tow, a lone piece's plain height is within 15 cm on whichever notches it's read" {
  set_time_limit(120s)
  cargo = each(Cargo.cannon, Cargo.gold, Cargo.bell)
  for site in 1..=2000 {
    seabed = Seabed { ..seabed_with([(:cargo(cargo), 100.0, 80.0)]), site }
    look = look_from(seabed, 0, F64(site), 29 + site % 32, :low) else panic("it's 30 m long")
    for estimate in estimates_on(0, look, seabed) {
      error = estimate.height - sonar.to_millimeters(cargo.height)
      expect error <= 150 and (error >= -150 or estimate.may_be_taller)
    }
  }
}

// This shadow is cast from 0.40 m up, which passes for the top, and the sand rises 4 cm beneath it.
test "a 0.5 m cannon that reads just over 15 cm short gets only a least height" {
  seabed = Seabed { ..seabed_with([(:cargo(:cannon), 100.0, 80.0)]), site: 9999 }
  look = Look(seabed, line(107.0, 113.0, 124.0, 56.0), 0)
  expect look.estimate(read_shadow(look, seabed), seabed)
    == Estimate { height: 348, may_be_taller: true }
}

test "a ruler that covers only half of a good shadow still gives a plain height" {
  seabed = seabed_with([(:cargo(:gold), 100.0, 80.0)])
  look = Look(seabed, line(80.0, 65.0, 120.0, 65.0), 0)
  expect look.estimate(Reading { pass: 0, start: 1550, tip: 1720 }, seabed)?.label() == "0.5 m"
}

// The lid is rounded, so the shadow is cast by its shoulder, about 2 cm below its top. The rest of
// the error is from the ripples and the slope of the sand, and one of a high tow's pixels is 5 cm
// of height.
test "a gold chest reads the same from either side, and from either height" {
  seabed = seabed_with([(:cargo(:gold), 100.0, 80.0)])
  (y, tow, error) = each((65.0, Tow.low, 0.06), (100.0, Tow.low, 0.06), (50.0, Tow.high, 0.11))
  look = Look(seabed, line(80.0, y, 120.0, y, tow), 0)
  expect estimate_of(look, read_shadow(look, seabed), seabed).meters().is_near(0.88, error)
}

// The shadow shows from 25.5 m to 28 m, and 5 × 2.5 ÷ 28 is 0.45.
test "a shadow that runs out of reach gives only a least height" {
  seabed = seabed_with([(:cargo(:crate), 100.0, 80.0)])
  look = Look(seabed, line(80.0, 55.0, 120.0, 55.0), 0)
  expect estimate_of(look, read_shadow(look, seabed), seabed).label() == "at least 0.4 m"
}

test "a close-up shows nothing past the end of its pass, and isn't mirrored" {
  seabed = seabed_with([(:cargo(:crate), 100.0, 80.0)])
  pixels = Look(seabed, line(80.0, 65.0, 100.0, 65.0), 0).picture(seabed)

  // With south to the right, the unswept east is at the top.
  expect shade_at(pixels, 20, 10) == :clear and shade_at(pixels, 20, 110) == :bright
}

fn label_of(seabed: Seabed, id: Size, pass: Pass) -> Text {
  look = Look(seabed, pass, id)
  estimate_of(look, read_shadow(look, seabed), seabed).label()
}

test "near a high tow's track, the first wreck's bell isn't said to be a chest's height" {
  seabed = seabed_of(1)
  expect seabed.things[10].shape is :cargo(:bell)
  expect label_of(seabed, 10, line(110.0, 81.0, 140.0, 81.0, :high)) == "at least 0.8 m"
  expect label_of(seabed, 10, line(110.0, 57.0, 140.0, 57.0, :low)) == "1.1 m"
}

// The crate's shadow would run from 18.5 m to 25.7 m, but the rock's face is at 22.5 m, and
// 5 × 4 ÷ 22.5 is 0.89.
test "a crate whose shadow ends on a rock isn't said to be a chest's height" {
  rock = Stone { length: 2.0, width: 1.0, height: 0.7, grain: 0.0 }
  (rock_x, label) = each((100.0, "at least 0.8 m"), (102.0, "1.4 m"))
  seabed = seabed_with([(:cargo(:crate), 100.0, 80.0), (:block(rock), rock_x, 85.0)])
  expect label_of(seabed, 0, line(80.0, 62.0, 120.0, 62.0)) == label
}

// The shadow runs from 13.5 m to about 26.5 m, which is within reach, but the picture ends at 24 m.
test "a shadow that runs out of the picture gives only a least height" {
  rock = Stone { length: 2.0, width: 1.0, height: 2.5, grain: 0.0 }
  seabed = seabed_with([(:block(rock), 100.0, 80.0)])
  expect label_of(seabed, 0, line(80.0, 67.0, 120.0, 67.0)) == "at least 2.1 m"
}

test "the ruler doesn't give away a thing that's hidden in the shadow" {
  alone = seabed_with([(:cargo(:crate), 100.0, 80.0)])
  hiding = seabed_with([(:cargo(:crate), 100.0, 80.0), (:cargo(:silver), 100.0, 82.5)])
  look = Look(alone, line(80.0, 62.0, 120.0, 62.0), 0)
  for tip in 1850..=2800 by ruler.notch {
    reading = Reading { pass: 0, start: 1850, tip: u16(tip) }
    expect look.estimate(reading, hiding) == look.estimate(reading, alone)
  }
}

type Percent = Int where 0 <= it <= 100

// A look at a thing from this far out toward the edge of the strip. Near the edge of the area, the
// pass may be cut short or bent. Otherwise it goes on for `past` meters once the thing is abeam.
fn look_from(
  seabed: Seabed,
  id: Size,
  angle: F64,
  out: Percent,
  tow: Tow,
  past: F64 = 15.0,
) -> Look? {
  ahead = direction(angle)
  abeam = seabed.things[id].at + ahead.perpendicular() * (tow.reach * F64(out) / 100.0)
  Look(seabed, try Pass.between(abeam - ahead * 15.0, abeam + ahead * past, tow), id)
}

// The proofs in ruler.stet take this for granted.
test "along the dotted line, each pixel begins at its step, and is black just if that's dark" (
  site: SiteNumber,
  choice: u8,
  angle: u8,
  out: Percent,
  tow: Tow,
) {
  seabed = seabed_of(site)
  id = Int(choice) % seabed.things.size
  thing = seabed.things[id]
  look = look_from(seabed, id, F64(angle), out, tow) else return
  pixels = look.picture(seabed)
  beam = look.beam(look.guide_row) else return
  expect (thing.summit() - beam.sonar).cross(beam.outward).abs() < beam.step / 2.0 + 1e-6
  expect (thing.at - beam.sonar).cross(beam.outward).is_near((look.guide() - 0.5) * height, 1e-6)
  expect (thing.at - beam.sonar).dot(beam.outward).is_near(look.range, 1e-6)
  expect F64(pixels.width * tow.detail) == width * 100.0

  echoes = sonar.ping(seabed, beam)
  for x in 0..pixels.width {
    range = Int(centimeters(look, x))
    expect range % tow.detail == 0
    shade = shade_at(pixels, x, look.guide_row)
    expect (shade != :clear) == (tow.blind_range() <= F64(range) / 100.0 < tow.reach)
    if shade != :clear {
      expect (shade == :black) == (echoes[range / tow.detail] is none)
    }
  }
}

// Each way to lay the ruler well over the longest shadow that's seen to start from a thing. An edge
// that's halfway between two notches may go to either.
fn rulers_on(id: Size, look: Look, seabed: Seabed) -> List<Reading> {
  beam = look.beam(look.guide_row) else return []
  var start = 0, tip = 0, own_start: Int? = none
  for index, echo in sonar.ping(seabed, beam)[..count_steps(look.far(), beam.step)] {
    if echo is some(heard) {
      own_start = if heard.thing == id and not beam.is_blind_at(index) { index + 1 } else { none }
    } else if own_start is some(from) and index + 1 - from > tip - start {
      (start, tip) = (from, index + 1)
    }
  }

  var readings = List<Reading>()
  for (slip, tip_slip) in [(-0.02, -0.02), (-0.02, 0.02), (0.02, -0.02), (0.02, 0.02)] {
    low = ruler.snap(F64(start) * beam.step + slip)
    high = ruler.snap(F64(tip) * beam.step + tip_slip)
    if low < high {
      readings.push(Reading { pass: 0, start: u16(low), tip: u16(high) })
    }
  }

  readings
}

fn estimates_on(id: Size, look: Look, seabed: Seabed) -> List<Estimate> {
  rulers_on(id, look, seabed).map(reading => estimate_of(look, reading, seabed))
}

// The full height of anything that can be a contact.
fn height_of(shape: Shape) -> F64? {
  match shape {
    :reef(_) | :hull => none
    :cargo(cargo) => cargo.height
    :block(stone) => stone.height
    :boulder(_) => {
      steps = List.filled_by(21, step => F64(step - 10) / 10.0)
      steps.flat_map(x => steps.map(y => shape.height_at(x, y))).max()
    }
  }
}

test "on a real site, from either tow at any range, a careful player isn't misled" (
  site: SiteNumber,
  angle: u8,
  out: Percent,
  tow: Tow,
  layout: Layout,
) {
  set_time_limit(120s)
  seabed = lay_out(site, layout)
  for id, thing in seabed.things {
    tall = height_of(thing.shape) else continue

    // Each thing is seen from a range of its own, so every run covers the whole strip. One pass
    // goes right by it, and another stops about abeam.
    looks = [15.0, 0.0].filter_map(
      past => look_from(seabed, id, F64(angle), (out + 7 * id) % 101, tow, past)
    )
    for estimate in looks.flat_map(look => estimates_on(id, look, seabed)) {
      expect estimate.meters() < tall + 0.15
      if estimate.may_be_taller { continue }

      // A boulder's summit is found on a grid, which may miss its highest lump by 10 cm.
      expect estimate.meters() > tall - (if thing.shape is :boulder(_) { 0.35 } else { 0.25 })

      // Of all that looks like a chest from above, only a chest reads like one.
      if thing.shape is :cargo(:gold) | :cargo(:silver) | :cargo(:crate) | :block(_) {
        reads_as_chest = estimate.label() is "0.7 m" | "0.8 m" | "0.9 m" | "1.0 m"
        expect reads_as_chest == (thing.shape is :cargo(:gold))
      }
    }
  }
}

// This rock's shadow is drawn from 1.65 m to 1.85 m. With each end on the notch outside that, the
// formula alone gives 5 × 0.3 ÷ 1.9, or 0.8 m.
test "right beside a low tow's track, the notches don't make a low rock as tall as a chest" {
  rock = Stone { length: 2.0, width: 1.2, height: 0.62, grain: 0.0 }
  seabed = seabed_with([(:block(rock), 100.0, 80.07)])
  look = Look(seabed, line(80.0, 79.0, 120.0, 79.0), 0)
  widest = Reading { pass: 0, start: 160, tip: 190 }
  expect rulers_on(0, look, seabed).has(widest)
  expect estimate_of(look, widest, seabed).label() == "at least 0.5 m"
}

fn labels_on(seabed: Seabed, id: Size, pass: Pass) -> Set<Text> {
  look = Look(seabed, pass, id)
  Set.of(estimates_on(id, look, seabed).map(it => it.label()))
}

test "an anchor that's seen from the side reads as tall as the manifest says" {
  seabed = seabed_with([(:cargo(:anchor), 100.0, 80.0)])
  expect labels_on(seabed, 0, line(80.0, 65.0, 120.0, 65.0)) == Set.of(["1.3 m"])
}

// The crate's shadow ends on the rock, and the first pass ends 20 cm short of their middles.
test "a crate that a pass stops beside isn't said to be a chest's height" {
  rock = Stone { length: 2.0, width: 1.0, height: 0.7, grain: 0.0 }
  seabed = seabed_with([(:cargo(:crate), 100.2, 80.0), (:block(rock), 100.2, 85.2)])
  reading = Reading { pass: 0, start: 1850, tip: 2270 }
  expect Look(seabed, line(80.0, 62.0, 100.0, 62.0), 0).estimate(reading, seabed) is none
  expect Look(seabed, line(80.0, 62.0, 101.0, 62.0), 0).estimate(reading, seabed)?.label()
    == "at least 0.9 m"
}

// The shorter pass stops 30 cm before the dotted line.
test "a gold chest isn't said to be at least a meter tall" {
  seabed = lay_out(1149, :original)
  expect seabed.things[8].shape is :cargo(:gold)
  (shorter, longer) = (line(135.0, 65.0, 120.0, 65.0), line(135.0, 65.0, 119.0, 65.0))
  expect labels_on(seabed, 8, longer) == Set.of(["0.9 m"])
  for reading in rulers_on(8, Look(seabed, longer, 8), seabed) {
    expect Look(seabed, shorter, 8).estimate(reading, seabed) is none
  }
}

// The silver's shadow runs from 15.4 m to 17.1 m, and the chest's from 20.3 m to 24.7 m.
test "a neighbor's shadow gives a height only for the neighbor" {
  seabed = seabed_with([(:cargo(:silver), 100.0, 80.0), (:cargo(:gold), 100.0, 85.0)])
  (pass, reading) = (line(80.0, 65.0, 120.0, 65.0), Reading { pass: 0, start: 2030, tip: 2470 })
  expect Look(seabed, pass, 0).estimate(reading, seabed) is none
  expect Look(seabed, pass, 1).estimate(reading, seabed)?.label() == "0.9 m"
}

// The crate darkens the step that's 1.4 m out, and a high tow is blind for the first 1.6 m.
test "a shadow doesn't count where it's in the blind strip beneath the sonar" {
  seabed = seabed_with([(:cargo(:crate), 100.0, 79.8)])
  look = Look(seabed, line(80.0, 79.0, 120.0, 79.0, :high), 0)
  beam = look.beam(look.guide_row) else panic("the pass goes by it")
  expect sonar.ping(seabed, beam)[7] is none
  expect look.estimate(Reading { pass: 0, start: 140, tip: 160 }, seabed) is none
}

// A slow model, which goes by the true bottom and not by the echoes. It gives the steps of the
// dotted line that were swept and are dark, where the nearer ground that looks highest is this
// thing.
fn steps_shaded_by(thing: Thing, look: Look, seabed: Seabed) -> List<Int> {
  beam = look.beam(look.guide_row) else return []
  dips = List.filled_by(count_steps(look.far(), beam.step), step => {
    place = beam.place(step)
    ground = seabed.sand_at(place) + seabed.things.sum(it => it.height_at(place))
    F64(sonar.to_millimeters(beam.tow.altitude - ground)) / F64(step)
  })

  var shaded = List<Int>()
  for step in 1..dips.size {
    least = dips[..step].min() else panic("there's a nearer step")
    caster = dips[..step].find_last_where(dip => dip == least) else panic("it's one of them")
    is_dark = least < dips[step] and not beam.is_blind_at(step)
    if is_dark and thing.height_at(beam.place(caster)) > 0.0 { shaded.push(step) }
  }

  shaded
}

test "on a real site, a ruler gives a height just when its midpoint is in the contact's shadow" (
  site: SiteNumber,
  angle: u8,
  out: Percent,
  tow: Tow,
  notches: Percent,
) {
  set_time_limit(120s)
  seabed = seabed_of(site)
  for id in site % 40..seabed.things.size by 40 {
    for past in [15.0, 0.0] {
      look = look_from(seabed, id, F64(angle), (out + 7 * id) % 101, tow, past) else continue
      shaded = steps_shaded_by(seabed.things[id], look, seabed)
      var log = Logbook(site)
      expect log.tow(look.pass)
      log.mark(id)

      // The midpoint visits every half notch, and the ruler is shortened to stay in the picture.
      (near, far) = (ruler.snap(look.near()), ruler.snap(look.far()))
      for middle in near + 5..far by 5 {
        half = min(10 * notches + 10 - middle % 10, min(middle - near, far - middle))
        log.measure(id, Reading { pass: 0, start: u16(middle - half), tip: u16(middle + half) })
        counts = shaded.any(step => step * tow.detail <= middle <= (step + 1) * tow.detail)
        expect (contacts.estimate(log.contacts[0], log, seabed) is not none) == counts
      }
    }
  }
}
