// What a ship carried. Weights are in kilograms, sizes in meters and worth in doubloons.
import random { Rng }

pub table Cargo | label: Str     | length: F64 | height: F64 | worth: Size {
  anchor        | "Anchor"       | 4.0         | 1.3         | 100
  cannon        | "Cannon"       | 3.0         | 0.5         | 800
  silver        | "Silver bars"  | 1.6         | 0.5         | 3000
  gold          | "Gold chest"   | 1.6         | 0.9         | 10_000
  bell          | "Ship's bell"  | 1.2         | 1.1         | 5000
  crate         | "Tallow crate" | 1.6         | 1.4         | 20
  jar           | "Olive jar"    | 1.0         | 1.5         | 200
}

pub type Count = Int where 1 <= it <= 6
pub type Weight = Int where 70 <= it <= 2600

// All the pieces of one kind that were aboard, and what each of them weighs.
pub data Lot { cargo: Cargo, count: Count, weight: Weight }

// How many decimeters the current carries a piece before it reaches the bottom.
pub fn drift(weight: Weight) -> Int { 460_000 / (weight + 320) }

// Whether one weight is so much greater that chance can't mix up the two on the trail.
pub spec fn is_far_heavier(one: Weight, other: Weight) -> Bool {
  one > other and 5 * drift(one) <= 4 * drift(other)
}

pub type Manifest { pub readonly lots: List<Lot> }
  // Every kind is aboard, and is listed once.
  claim every kind: Cargo { @lots.count(lot => lot.cargo == kind) == 1 }
  // It runs from heaviest to lightest, and no two kinds weigh the same.
  claim every later in 0..@lots.size {
    every earlier in 0..later { is_far_heavier(@lots[earlier].weight, @lots[later].weight) }
  }
  claim every lot in @lots { lot.cargo != :gold or 2 <= lot.count <= 4 }

// The first wreck's manifest, which every wreck had before there were voyages.
pub fn Manifest.original() -> Manifest {
  Manifest {
    lots: [
      Lot { cargo: :anchor, count: 1, weight: 2400 },
      Lot { cargo: :cannon, count: 3, weight: 1500 },
      Lot { cargo: :silver, count: 2, weight: 900 },
      Lot { cargo: :gold, count: 3, weight: 600 },
      Lot { cargo: :bell, count: 1, weight: 400 },
      Lot { cargo: :crate, count: 4, weight: 220 },
      Lot { cargo: :jar, count: 5, weight: 80 },
    ],
  }
}

// The least and the most that a piece may weigh, for each place on a manifest.
const weights: List<(Weight, Weight)> = [
  (2300, 2600), (1400, 1600), (900, 1050), (580, 650), (350, 390), (190, 210), (70, 85),
]

// Iron is heaviest and stores are lightest, but the gold may come anywhere between the two ends.
pub fn Manifest.draw(edit rng: Rng) -> Manifest {
  (third, fourth) = in_either_order(:silver, :bell, edit rng)
  (fifth, sixth) = in_either_order(:crate, :jar, edit rng)
  var kinds: List<Cargo> = [:anchor, :cannon, third, fourth, fifth, sixth]
  kinds.insert(1 + rng.below(5), :gold)

  var lots = List<Lot>()
  for place, cargo in kinds {
    invariant lots.map(it => it.cargo) == kinds[..place]
    invariant every at, lot in lots { weights[at].0 <= lot.weight <= weights[at].1 }

    (least, most) = weights[place]
    weight = least + 5 * rng.below((most - least) / 5 + 1)
    lots.push(Lot { cargo, count: draw_count(cargo, edit rng), weight })
  }

  Manifest { lots }
}

fn in_either_order(one: Cargo, other: Cargo, edit rng: Rng) -> (Cargo, Cargo) {
  if rng.below(2) == 0 { (one, other) } else { (other, one) }
}

// Near the hull the trail is narrow, and has room for only a few long pieces.
fn draw_count(cargo: Cargo, edit rng: Rng) -> Count {
  (fewest, most) = match cargo {
    :anchor => (1, 2)
    :cannon => (1, 3)
    :silver => (1, 4)
    :gold => (2, 4)
    :bell => (1, 1)
    :crate => (2, 5)
    :jar => (3, 6)
  }

  fewest + rng.below(most - fewest + 1)
}

// A kind's place on the manifest, which is 0 for the heaviest.
pub fn Manifest.place_of(self, cargo: Cargo) -> Size {
  @lots.find_where(lot => lot.cargo == cargo) else panic("every kind is aboard")
}

pub fn Manifest.gold(self) -> Lot { @lots[@place_of(:gold)] }
