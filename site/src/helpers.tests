// Seabeds and passes, for the tests of the rules.
import ./cargo { Manifest }
import ./logbook { Logbook }
import ./pass { Pass, Tow }
import ./picture { Picture }
import ./plane { point }
import ./seabed { Seabed, SiteNumber, Thing }
import ./shapes { Shape }

// A seabed with just these things on it, each at (x, y) and lying from west to east.
pub fn seabed_with(things: [(Shape, F64, F64)]) -> Seabed {
  east = point(1.0, 0.0)
  Seabed {
    site: 1,
    manifest: Manifest.original(),
    sinking_point: point(0.0, 0.0),
    current: east,
    things: things.map(((shape, x, y)) => Thing { shape, at: point(x, y), facing: east }),
  }
}

// A wreck's seabed, as a player who sails there finds it.
pub fn seabed_of(site: SiteNumber) -> Seabed { Logbook(site).seabed() }

pub fn line(x1: F64, y1: F64, x2: F64, y2: F64, tow: Tow = :low) -> Pass {
  Pass.between(point(x1, y1), point(x2, y2), tow) else panic("a line needs two ends")
}

pub type Shade = clear | black | dim | bright

// How a pixel of a sonar picture looks, going by its opacity and its red.
pub fn shade_at(picture: Picture, x: Int, y: Int) -> Shade {
  at = (y * picture.width + x) * 4
  if picture.bytes[at + 3] == 0 { return :clear }
  match picture.bytes[at] {
    0..=15 => :black
    16..=75 => :dim
    else => :bright
  }
}
