// What the ship carried. Weights are in kilograms, sizes in meters and worth in doubloons.

pub table Cargo | label: Str | count: Size | weight: Size | length: F64 | height: F64
    | worth: Size {
  anchor | "Anchor"       | 1 | 2400 | 4.0 | 1.3 | 100
  cannon | "Cannon"       | 3 | 1500 | 3.0 | 0.5 | 800
  silver | "Silver bars"  | 2 | 900  | 1.6 | 0.5 | 3000
  gold   | "Gold chest"   | 3 | 600  | 1.6 | 0.9 | 10_000
  bell   | "Ship's bell"  | 1 | 400  | 1.2 | 1.1 | 5000
  crate  | "Tallow crate" | 4 | 220  | 1.6 | 1.4 | 20
  jar    | "Olive jar"    | 5 | 80   | 1.0 | 1.5 | 200
}
