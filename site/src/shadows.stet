// Where the sonar's shadows fall, and how a height is read from one.
//
// A beam is described by its `drops`: how far the bottom lies below the sonar, at even steps out
// from directly beneath it. They're whole millimeters, so the geometry is exact.

pub type Millimeters = Int where -1_000_000 <= it <= 1_000_000

// Whether the bottom at `near` rises above the straight line from the sonar to the bottom at `far`.
pub spec fn hides(drops: [Millimeters], near: Int, far: Int) -> Bool {
  0 < near < far < drops.size and drops[near] * far < drops[far] * near
}

pub spec fn is_in_shadow(drops: [Millimeters], far: Int) -> Bool {
  any near in 0..far { hides(drops, near, far) }
}

spec fn looks_no_lower(drops: [Millimeters], one: Int, other: Int) -> Bool {
  0 < one < drops.size and 0 < other < drops.size and drops[one] * other <= drops[other] * one
}

// Says which steps of a beam are in shadow.
pub fn cast(drops: [Millimeters]) -> List<Bool> {
  claim result.size == drops.size
  claim every far in 0..drops.size { result[far] == is_in_shadow(drops, far) }

  // The horizon is the step that looks highest from the sonar so far. What it doesn't hide, nothing
  // does.
  var is_dark = List<Bool>(), horizon = 0
  for far, drop in drops {
    invariant is_dark.size == far and (if far < 2 { horizon == 0 } else { 0 < horizon < far })
    invariant every near in 1..far { looks_no_lower(drops, horizon, near) }

    // Testing the horizon alone has given the same answers as testing every nearer step.
    invariant every step in 0..far { is_dark[step] == is_in_shadow(drops, step) }

    is_hidden = horizon > 0 and drops[horizon] * far < drop * horizon
    is_dark.push(is_hidden)
    if not is_hidden { horizon = far }
  }

  is_dark
}

// The height of whatever casts a shadow from `start` to `tip`, by similar triangles. Those two are
// measured from beneath the sonar, in any one unit.
pub fn height(altitude: Millimeters, start: Int, tip: Int) -> Int {
  require altitude >= 0 and 0 <= start <= tip

  // Nothing is ever read as a hole, or as standing higher than the sonar.
  claim 0 <= result <= altitude
  claim if tip > 0 {
    result * tip <= altitude * (tip - start) < (result + 1) * tip
  }

  if tip == 0 { 0 } else { altitude * (tip - start) / tip }
}

// A shadow that ends on level ground gives the true height of the point that casts it: that lies
// between the readings for the last dark step and for the first bright one.
pub proof fn shadow_gives_height(
  drops: [Millimeters],
  altitude: Millimeters,
  top: Size,
  tip: Size,
) {
  require 0 < top < tip < drops.size - 1
  require altitude > 0 and drops[tip] == altitude and drops[tip + 1] == altitude
  require not cast(drops)[top] and not cast(drops)[tip + 1]
  require every step in top + 1..=tip { cast(drops)[step] }
  claim height(altitude, top, tip) <= altitude - drops[top] <= height(altitude, top, tip + 1)

  horizon_lasts(drops, top, tip)
}

// All through a shadow, it's the last bright step that casts it.
pub proof fn horizon_lasts(drops: [Millimeters], top: Size, end: Size) {
  require 0 < top <= end < drops.size and not is_in_shadow(drops, top)
  require every step in top + 1..=end { is_in_shadow(drops, step) }
  claim every near in 1..=end { looks_no_lower(drops, top, near) }

  if end > top { horizon_lasts(drops, top, end - 1) }
}
