// Where the cargo settles. A light piece sinks slowly, so the current carries it further.
import random { Rng }
import ./cargo { Lot, Manifest, Weight, drift, is_far_heavier }

type Percent = Int where -100 <= it <= 100

// The way that the current runs, as an arrow about 100 long.
pub data Current { east: Percent, south: Percent } where east != 0 or south != 0

// What chance does to one piece: it goes a little further, and off to one side. Both are percents
// of its drift.
type Further = Int where 0 <= it <= 8
type Aside = Int where -36 <= it <= 36
data Scatter { further: Further, aside: Aside }

// A piece from a lot of cargo, and how many millimeters from the sinking point it lies.
pub data Piece { lot: Lot, east: Int, south: Int }

// The square of an arrow's length.
spec fn squared(x: Int, y: Int) -> Int { x * x + y * y }

spec fn distance_squared(piece: Piece) -> Int { squared(piece.east, piece.south) }

spec fn is_downstream(piece: Piece, current: Current) -> Bool {
  piece.east * current.east + piece.south * current.south > 0
}

// Each kind of cargo lands in a ring of its own around the sinking point. This is the square of the
// ring's inner radius.
spec fn ring(weight: Weight, current: Current) -> Int {
  squared(drift(weight), 0) * squared(current.east, current.south)
}

spec fn is_in_ring(piece: Piece, current: Current) -> Bool {
  inner = ring(piece.lot.weight, current)
  inner <= distance_squared(piece) and 2 * distance_squared(piece) <= 3 * inner
}

fn settle(lot: Lot, current: Current, scatter: Scatter) -> Piece {
  claim result.lot == lot and is_in_ring(result, current) and is_downstream(result, current)

  along = drift(lot.weight) * (100 + scatter.further) / 100
  across = drift(lot.weight) * scatter.aside / 100
  piece = Piece {
    lot,
    east: along * current.east - across * current.south,
    south: along * current.south + across * current.east,
  }

  prove 100 * along <= 108 * drift(lot.weight) and 100 * across.abs() <= 36 * drift(lot.weight)
  prove squared(drift(lot.weight), 0) <= squared(along, across)
  prove 2 * squared(along, across) <= 3 * squared(drift(lot.weight), 0)
  prove distance_squared(piece) == squared(along, across) * squared(current.east, current.south)
  piece
}

// Each piece of a kind has a lane of the trail to itself, so that no two land on each other.
fn scatter_in_lane(lane: Size, lanes: Size, edit rng: Rng) -> Scatter {
  require lane < lanes

  middle = 36 * (2 * lane + 1 - lanes) / lanes
  Scatter { further: rng.below(9), aside: middle + rng.below(5) - 2 }
}

spec fn how_many(lot: Lot, pieces: [Piece]) -> Int { pieces.count(piece => piece.lot == lot) }

// Scatters the whole cargo.
pub fn lay(manifest: Manifest, current: Current, edit rng: Rng) -> List<Piece> {
  // All that's on the manifest is laid, and nothing else.
  claim every lot in manifest.lots { how_many(lot, result) == lot.count }
  claim every piece in result { manifest.lots.has(piece.lot) }

  // Of any two pieces, the one that's heavier by the manifest is nearer the sinking point.
  claim every one in result {
    every other in result {
      one.lot.weight <= other.lot.weight or distance_squared(one) < distance_squared(other)
    }
  }

  // Someone who follows the current from the wreck is never heading away from a piece.
  claim every piece in result { is_downstream(piece, current) }

  var pieces = List<Piece>()
  for done, lot in manifest.lots {
    invariant every piece in pieces { is_in_ring(piece, current) }
    invariant every at, listed in manifest.lots {
      how_many(listed, pieces) == if at < done { listed.count } else { 0 }
    }

    spec before = pieces
    for lane in 0..lot.count {
      invariant every listed in manifest.lots {
        how_many(listed, pieces) == how_many(listed, before) + if listed == lot { lane } else { 0 }
      }

      pieces.push(settle(lot, current, scatter_in_lane(lane, lot.count, edit rng)))
    }
  }

  // The rings never meet.
  prove every heavier in manifest.lots {
    every lighter in manifest.lots {
      heavier.weight <= lighter.weight
        or 3 * ring(heavier.weight, current) < 2 * ring(lighter.weight, current)
    }
  }

  pieces
}
