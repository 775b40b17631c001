// What a ship carried. Weights are in kilograms, sizes in meters and worth in doubloons.

pub table Cargo | label: Str     | length: F64 | height: F64 | worth: Size {
  anchor        | "Anchor"       | 4.0         | 1.3         | 100
  cannon        | "Cannon"       | 3.0         | 0.5         | 800
  silver        | "Silver bars"  | 1.6         | 0.5         | 3000
  gold          | "Gold chest"   | 1.6         | 0.9         | 10_000
  bell          | "Ship's bell"  | 1.2         | 1.1         | 5000
  crate         | "Tallow crate" | 1.6         | 1.4         | 20
  jar           | "Olive jar"    | 1.0         | 1.5         | 200
}

pub type Count = Int where 1 <= it <= 6
pub type Weight = Int where 70 <= it <= 2600

// All the pieces of one kind that were aboard, and what each of them weighs.
pub data Lot { cargo: Cargo, count: Count, weight: Weight }

// How many decimeters the current carries a piece before it reaches the bottom.
pub fn drift(weight: Weight) -> Int { 460_000 / (weight + 320) }

// Whether one weight is so much greater that chance can't mix up the two on the trail.
pub spec fn is_far_heavier(one: Weight, other: Weight) -> Bool {
  one > other and 5 * drift(one) <= 4 * drift(other)
}

pub type Manifest { pub readonly lots: List<Lot> }
  // Every kind is aboard, and is listed once.
  claim every kind: Cargo { @lots.count(lot => lot.cargo == kind) == 1 }
  // It runs from heaviest to lightest, and no two kinds weigh the same.
  claim every later in 0..@lots.size {
    every earlier in 0..later { is_far_heavier(@lots[earlier].weight, @lots[later].weight) }
  }
  claim every lot in @lots { lot.cargo != :gold or 2 <= lot.count <= 4 }

// The first wreck's manifest.
pub fn Manifest.original() -> Manifest {
  Manifest {
    lots: [
      Lot { cargo: :anchor, count: 1, weight: 2400 },
      Lot { cargo: :cannon, count: 3, weight: 1500 },
      Lot { cargo: :silver, count: 2, weight: 900 },
      Lot { cargo: :gold, count: 3, weight: 600 },
      Lot { cargo: :bell, count: 1, weight: 400 },
      Lot { cargo: :crate, count: 4, weight: 220 },
      Lot { cargo: :jar, count: 5, weight: 80 },
    ],
  }
}

// A kind's place on the manifest, which is 0 for the heaviest.
pub fn Manifest.place_of(self, cargo: Cargo) -> Size {
  @lots.find_where(lot => lot.cargo == cargo) else panic("every kind is aboard")
}

pub fn Manifest.gold(self) -> Lot { @lots[@place_of(:gold)] }
