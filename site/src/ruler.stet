// The ruler that a player lays over a shadow, and how far its reading can be from the truth. Ranges
// are in centimeters from beneath the sonar, and heights are in millimeters.
import ./logbook { Reading }
import ./pass { Tow }
import ./shadows { Millimeters, height }

// The ruler's ends move by this many centimeters at a time.
pub const notch = 10

// The notch that's nearest to a range in meters.
pub fn snap(meters: F64) -> Int {
  claim 0 <= result <= 60_000 and result % notch == 0
  claim if 0.0 <= meters <= 500.0 { (F64(result) - meters * 100.0).abs() <= 5.001 }

  (meters * 10.0).round().to_int_clamped(0, 6000) * notch
}

// A close-up draws each step of a beam as a pixel that runs out to the next step. This says that an
// end of the ruler is on a notch that's nearest to the far side of a step's pixel.
spec fn is_just_past(range: Int, step: Int, tow: Tow) -> Bool {
  range % notch == 0 and -notch <= 2 * (range - (step + 1) * tow.detail) <= notch
}

// The step `top` is bright, those from there to `end` are dark, and the ruler lies over the dark
// ones as well as it can.
spec fn lies_on_shadow(
  reading: Reading,
  drops: [Millimeters],
  top: Int,
  end: Int,
  tow: Tow,
) -> Bool {
  0 < top < end < drops.size
    and is_just_past(reading.start, top, tow)
    and is_just_past(reading.tip, end, tow)
    and not shadows.is_in_shadow(drops, top)
    and every step in top + 1..=end { shadows.is_in_shadow(drops, step) }
}

// Whether the ruler's midpoint is on a step's pixel. That includes both its edges, as it must for a
// well-laid ruler on a shadow of one or two pixels to count.
pub spec fn has_middle_on(reading: Reading, step: Int, tow: Tow) -> Bool {
  2 * step * tow.detail <= reading.start + reading.tip <= 2 * (step + 1) * tow.detail
}

// The steps whose pixels lie on each side of the ruler's midpoint, which may be the same one.
pub fn steps_under_middle(reading: Reading, tow: Tow) -> (Int, Int) {
  claim every step: Int {
    has_middle_on(reading, step, tow) == (step == result.0 or step == result.1)
  }

  twice_middle = Int(reading.start) + Int(reading.tip)
  ((twice_middle - 1).floor_div(2 * tow.detail), twice_middle / (2 * tow.detail))
}

// However short a shadow is, a ruler that's well laid on it has its midpoint there.
pub proof fn well_laid_middle_is_on_shadow(
  reading: Reading,
  drops: [Millimeters],
  top: Size,
  end: Size,
  tow: Tow,
) {
  require lies_on_shadow(reading, drops, top, end, tow) and reading.start < reading.tip

  spec under = steps_under_middle(reading, tow)
  claim top < under.0 <= end or top < under.1 <= end
}

// Real sand is seldom quite level. In all that follows, the ground where a shadow ends may be
// `uneven` millimeters off the level that the altitude is measured from.
spec fn ends_near_level(
  drops: [Millimeters],
  end: Int,
  altitude: Millimeters,
  uneven: Int,
) -> Bool {
  altitude > 0
    and 0 <= end < drops.size - 1
    and drops[end + 1] >= altitude - uneven
    and not shadows.is_in_shadow(drops, end + 1)
}

// How many centimeters of a shadow's length a well-laid ruler can lose, and how many it can add.
// The picture loses up to a pixel. A low tow's pixels may also end halfway between two notches.
table most_lost(tow: Tow) -> Int {
  :low  => 15
  :high => 20
}

table most_added(tow: Tow) -> Int {
  :low  => 10
  :high => 0
}

// Only the notches and a hollow can make a reading too tall. That's so even if the shadow is cut
// short at `end`, by the edge of the picture or by a neighbor.
pub proof fn reading_is_not_too_tall(
  reading: Reading,
  drops: [Millimeters],
  top: Size,
  end: Size,
  tow: Tow,
  altitude: Millimeters,
  uneven: Size,
) {
  require lies_on_shadow(reading, drops, top, end, tow)
  require altitude > 0 and drops[end] <= altitude + uneven

  spec drop = drops[top] - uneven
  spec excess = height(altitude, reading.start, reading.tip) - (altitude - drop)
  claim excess * reading.tip <= altitude * most_added(tow)
  claim drop <= altitude and drop * reading.tip <= altitude * (reading.start + most_added(tow))

  shadows.horizon_lasts(drops, top, end)

  // The ray over the top is still above level ground at `end`. That stays true when both steps are
  // drawn a pixel further out, and nearly so when they're moved to notches.
  prove drops[top] * end <= (altitude + uneven) * top
  prove drop <= altitude
  spec drawn_start = (top + 1) * tow.detail
  spec drawn_tip = (end + 1) * tow.detail
  prove drop * drawn_tip <= altitude * drawn_start
}

// If the whole shadow shows, a reading is too short by no more than a rise in the ground and the
// length that was lost account for. That's more, the nearer the tip is to the track.
pub proof fn reading_is_not_too_short(
  reading: Reading,
  drops: [Millimeters],
  top: Size,
  end: Size,
  tow: Tow,
  altitude: Millimeters,
  uneven: Size,
) {
  require lies_on_shadow(reading, drops, top, end, tow)
  require ends_near_level(drops, end, altitude, uneven)

  spec drop = drops[top] + uneven
  spec shortfall = (altitude - drop) - height(altitude, reading.start, reading.tip)

  // A reading is rounded down, which loses up to another millimeter.
  claim (shortfall - 1) * reading.tip < altitude * most_lost(tow)

  // The ray over the top has reached level ground by the first bright step.
  prove not shadows.hides(drops, top, end + 1)
  spec edge = top * tow.detail
  spec drawn_tip = (end + 1) * tow.detail
  prove altitude * edge <= drop * drawn_tip
}

// A height is stated plainly only if the picture and the ruler can't have put it out by more than
// this. It's half of what separates the bell from a gold chest.
const tolerance = 100

pub data Estimate { height: Int, may_be_taller: Bool }

// `is_cut_short` says that the shadow that shows may be less than all that the top would cast.
pub fn estimate(reading: Reading, tow: Tow, altitude: Millimeters, is_cut_short: Bool) -> Estimate {
  require altitude > 0

  // The height is the reading's, less at most what a notch of shadow is worth.
  claim height(altitude, min(reading.start + notch, reading.tip), reading.tip) <= result.height
  claim result.height <= height(altitude, reading.start, reading.tip)
  claim if is_cut_short { result.may_be_taller }

  // Away from the track, a whole shadow does get a plain height. The sand rolls by up to 15 cm.
  spec is_well_out = match tow {
    :low => altitude <= 5150 and reading.tip >= 800
    :high => altitude <= 8150 and reading.tip >= 1700
  }

  claim if is_well_out and not is_cut_short { not result.may_be_taller }

  is_coarse = altitude * most_lost(tow) > tolerance * Int(reading.tip)

  // Near the track a notch is worth so much that a least height has to leave it out.
  start = min(Int(reading.start) + if is_coarse { most_added(tow) } else { 0 }, Int(reading.tip))
  Estimate {
    height: height(altitude, start, reading.tip),
    may_be_taller: is_cut_short or is_coarse,
  }
}

// At any range, and even if the shadow is cut short, no estimate is over 7 cm too tall, apart from
// the unevenness of the ground.
pub proof fn height_is_never_overstated(
  reading: Reading,
  drops: [Millimeters],
  top: Size,
  end: Size,
  tow: Tow,
  altitude: Millimeters,
  uneven: Size,
  is_cut_short: Bool,
) {
  require lies_on_shadow(reading, drops, top, end, tow)
  require altitude > 0 and drops[end] <= altitude + uneven

  spec given = estimate(reading, tow, altitude, is_cut_short)
  claim given.height <= altitude - drops[top] + 70 + uneven

  // Nor does rounding it for the page push a least height any higher.
  claim if given.may_be_taller {
    given.decimeters() * 100 <= altitude - drops[top] + 70 + uneven
  }

  reading_is_not_too_tall(reading, drops, top, end, tow, altitude, uneven)
}

// A height that's stated plainly is within 10 cm of that of the point that casts the shadow, apart
// from the unevenness of the ground.
pub proof fn plain_height_is_close(
  reading: Reading,
  drops: [Millimeters],
  top: Size,
  end: Size,
  tow: Tow,
  altitude: Millimeters,
  uneven: Size,
) {
  require lies_on_shadow(reading, drops, top, end, tow)
  require ends_near_level(drops, end, altitude, uneven) and drops[end] <= altitude + uneven

  spec given = estimate(reading, tow, altitude, false)
  claim given.may_be_taller
    or -100 - uneven <= given.height - (altitude - drops[top]) <= 100 + uneven

  // Rounding it for the page may add another 5 cm.
  claim given.may_be_taller
    or -150 - uneven <= given.decimeters() * 100 - (altitude - drops[top]) <= 150 + uneven

  reading_is_not_too_tall(reading, drops, top, end, tow, altitude, uneven)
  reading_is_not_too_short(reading, drops, top, end, tow, altitude, uneven)
}

pub fn Estimate.meters(self) -> F64 { F64(@height) / 1000.0 }

// The height as the page gives it. A least height is rounded down, so that it's still one.
pub fn Estimate.decimeters(self) -> Int {
  if @may_be_taller { @height / 100 } else { (@height + 50) / 100 }
}

pub fn Estimate.label(self) -> Text {
  "{if @may_be_taller { "at least " } else { "" }}{@decimeters() / 10}.{@decimeters() % 10} m"
}

expect Estimate { height: 1051, may_be_taller: false }.label() == "1.1 m"
expect Estimate { height: 1099, may_be_taller: true }.label() == "at least 1.0 m"

test snap {
  0.0   => 0
  15.94 => 1590
  15.96 => 1600
  -3.0  => 0
}
