// Chooses the height that the table gives a contact, from those that its passes gave.
import ./pass { Tow }
import ./ruler { Estimate }

// A least height that's this many decimeters above a plain one, as both are shown, overrules it.
const disagreement = 3

// What a reading on one pass gave.
pub data Height { tow: Tow, estimate: Estimate }

fn Height.is_plain(self) -> Bool { not @estimate.may_be_taller }

// Whether the height at `at` is plain, and comes before every other plain one.
spec fn is_best_plain(heights: [Height], at: Int) -> Bool {
  chosen = heights.get(at) else return false
  chosen.is_plain() and every place, other in heights {
    if other.is_plain() {
      if other.tow == chosen.tow { place <= at } else { chosen.tow == :low }
    }
  }
}

// `heights` are in the order of their passes.
pub fn best(heights: [Height]) -> Estimate? {
  claim (result is none) == heights.is_empty()
  claim if result is some(listed) { heights.any(it => it.estimate == listed) }

  // The best plain height is listed, unless a least height is 0.3 m or more above it.
  claim every at, chosen in heights {
    if is_best_plain(heights, at) {
      is_overruled = any other in heights {
        not other.is_plain() and other.estimate.decimeters() >= chosen.estimate.decimeters() + 3
      }

      if is_overruled { result?.may_be_taller == true } else { result == chosen.estimate }
    }
  }

  // If a least height is listed, it's the greatest.
  claim if result is some(listed) and listed.may_be_taller {
    every other in heights {
      other.is_plain() or other.estimate.decimeters() <= listed.decimeters()
    }
  }

  // A poor look never hides a good one: a least height is listed only if it tops some plain one.
  claim if result is some(listed) and listed.may_be_taller and heights.any(it => it.is_plain()) {
    heights.any(it => it.is_plain() and it.estimate.decimeters() < listed.decimeters())
  }

  least = greatest_least(heights)
  plain = heights[best_plain(heights) else return least].estimate
  if least is some(rival) and rival.decimeters() >= plain.decimeters() + disagreement {
    rival
  } else {
    plain
  }
}

// The place of the last plain height from a low tow, or else of the last from a high one.
fn best_plain(heights: [Height]) -> Size? {
  heights.find_last_where(it => it.is_plain() and it.tow == :low)
    else heights.find_last_where(it => it.is_plain())
}

fn greatest_least(heights: [Height]) -> Estimate? {
  heights.filter(it => not it.is_plain()).max_by(it => it.estimate.decimeters())?.estimate
}
