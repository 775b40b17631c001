// Chooses the height that the table gives a contact, from those that its passes gave.
import ./pass { Tow }
import ./ruler { Estimate }

// A least height that's this many decimeters above a plain one, as both are shown, overrules it.
const disagreement = 3

// What a reading on one pass gave.
pub data Height { tow: Tow, estimate: Estimate }

fn Height.is_plain(self) -> Bool { not @estimate.may_be_taller }

// `heights` are in the order of their passes.
pub fn best(heights: [Height]) -> Estimate? {
  least = greatest_least(heights)
  plain = heights[best_plain(heights) else return least].estimate
  if least is some(rival) and rival.decimeters() >= plain.decimeters() + disagreement {
    rival
  } else {
    plain
  }
}

// The place of the last plain height from a low tow, or else of the last from a high one.
fn best_plain(heights: [Height]) -> Size? {
  heights.find_last_where(it => it.is_plain() and it.tow == :low)
    else heights.find_last_where(it => it.is_plain())
}

fn greatest_least(heights: [Height]) -> Estimate? {
  heights.filter(it => not it.is_plain()).max_by(it => it.estimate.decimeters())?.estimate
}
