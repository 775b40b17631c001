import ./cargo { Cargo }
import ./helpers { line, seabed_with, shade_at }
import ./pass { Tow }
import ./plane { direction, point }
import ./seabed { SiteNumber }

// Does what a careful player would: lays the ruler along the middle of the picture, over the
// longest shadow there.
fn read_shadow(look: Look, seabed: Seabed) -> Reading {
  pixels = look.picture(seabed)
  is_dark = List.filled_by(pixels.width, x => shade_at(pixels, x, pixels.height / 2) == :black)
  var start = 0, tip = 0, run_start = 0
  for x, dark in is_dark {
    if not dark { run_start = x + 1 }
    if x + 1 - run_start > tip - start { (start, tip) = (run_start, x + 1) }
  }

  Reading { pass: 0, start: centimeters(look, start), tip: centimeters(look, tip) }
}

fn centimeters(look: Look, column: Int) -> u16 {
  u16(count_steps(look.near() + F64(column) * look.pass.tow.detail_in_meters(), 0.01))
}

type Range = Int where 8 <= it <= 17

test "from a low tow on any heading, the picture gives a piece's height to within 15 cm" (
  site: SiteNumber,
  cargo: Cargo,
  angle: u8,
  range: Range,
) {
  seabed = Seabed { ..seabed_with([(:cargo(cargo), 100.0, 80.0)]), site }
  ahead = direction(F64(angle))
  abeam = point(100.0, 80.0) + ahead.perpendicular() * F64(range)
  pass = Pass.between(abeam - ahead * 30.0, abeam + ahead * 30.0, :low) else panic("it's 60 m long")
  look = Look(seabed, pass, point(100.0, 80.0))
  reading = read_shadow(look, seabed)
  estimate = look.estimate(reading)
  row = pass.place(look.along) + look.outward.perpendicular() * 0.025

  // The last lit step may fall just on an edge, so this looks a hair to each side of it.
  last_lit = F64(reading.start) / 100.0 - 0.05
  true_heights =
    [-1e-6, 1e-6].map(hair => seabed.things[0].height_at(row + look.outward * (last_lit + hair)))

  // Seen end on, an anchor's stock may throw its shadow on its own shank, and not on the sand.
  tip = row + look.outward * (F64(reading.tip) / 100.0)
  if cargo == :anchor and seabed.things[0].height_at(tip) > 0.0 { return }
  expect true_heights.any(it => estimate.height.is_near(it, 0.15))
  expect not estimate.is_cut_off

  // On an anchor or a cannon, the edge that casts the shadow needn't be the tallest part.
  if cargo is not (:anchor | :cannon) { expect estimate.height.is_near(cargo.height, 0.15) }
}

// The lid is rounded, so the shadow is cast by its shoulder, about 2 cm below its top. The rest of
// the error is from the ripples and the slope of the sand, and one of a high tow's pixels is 5 cm
// of height.
test "a gold chest reads the same from either side, and from either height" {
  seabed = seabed_with([(:cargo(:gold), 100.0, 80.0)])
  (y, tow, error) = each((65.0, Tow.low, 0.06), (100.0, Tow.low, 0.06), (50.0, Tow.high, 0.11))
  look = Look(seabed, line(80.0, y, 120.0, y, tow), point(100.0, 80.0))
  expect look.estimate(read_shadow(look, seabed)).height.is_near(0.88, error)
}

// The shadow shows from 25.5 m to 28 m, and 5 × 2.5 ÷ 28 is 0.45.
test "a shadow that runs out of reach gives only a least height" {
  seabed = seabed_with([(:cargo(:crate), 100.0, 80.0)])
  look = Look(seabed, line(80.0, 55.0, 120.0, 55.0), point(100.0, 80.0))
  expect look.estimate(read_shadow(look, seabed)).label() == "at least 0.4 m"
}

test "a close-up shows nothing past the end of its pass, and isn't mirrored" {
  seabed = seabed_with([(:cargo(:crate), 100.0, 80.0)])
  pixels = Look(seabed, line(80.0, 65.0, 100.0, 65.0), point(100.0, 80.0)).picture(seabed)

  // With south to the right, the unswept east is at the top.
  expect shade_at(pixels, 20, 10) == :clear and shade_at(pixels, 20, 110) == :bright
}
