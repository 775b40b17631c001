// The true shape of everything that lies on the sand. The sonar and the divers both see these.
//
// Each function gives a height in meters, at `x` along the thing and `y` across it from its middle.
import ./cargo { Cargo }
import ./plane { Point, ease, noise, point }

// `grain` chooses a stone's lumps and cracks.
pub data Stone { length: F64, width: F64, height: F64, grain: F64 }

// A block is a stone that has split square, and looks like a chest from above.
pub type Shape = cargo(Cargo) | boulder(Stone) | block(Stone) | reef(Stone) | hull

const hull_length = 24.0

// Whether it could be taken for a piece of cargo.
pub fn Shape.is_small(self) -> Bool { self is not (:hull | :reef(_)) }

// No part of the shape is further than this from its middle.
pub fn Shape.radius(self) -> F64 {
  match self {
    :cargo(cargo) => cargo.length * 0.6
    :boulder(stone) | :reef(stone) => stone.length * 0.5
    :block(stone) => stone.length.hypot(stone.width) * 0.5
    :hull => hull_length * 0.52
  }
}

pub fn Shape.height_at(self, x: F64, y: F64) -> F64 {
  match self {
    :cargo(cargo) => cargo.height * cargo_form(cargo, x, y)
    :boulder(stone) => boulder(stone, x, y)
    :block(stone) => block(stone, x, y)
    :reef(stone) => reef(stone, x, y)
    :hull => hull(x, y)
  }
}

// A place on the shape that's about as high as any, such as an anchor's stock or a cannon's ring.
pub fn Shape.summit(self) -> Point {
  match self {
    :cargo(:anchor) => point(1.525, 0.0)
    :cargo(:cannon) => point(-0.45, 0.0)
    :boulder(stone) => {
      shares = List.filled_by(11, step => F64(step - 5) / 20.0)
      spots = shares.flat_map(x => shares.map(y => point(x * stone.length, y * stone.width)))
      spots.max_by(spot => @height_at(spot.x, spot.y)) else panic("the grid has spots")
    }
    else => point(0.0, 0.0)
  }
}

// The cargo's forms are all 1 high, so that the manifest alone says how tall each is.
fn cargo_form(cargo: Cargo, x: F64, y: F64) -> F64 {
  half = cargo.length / 2.0
  if x.abs() > half { return 0.0 }
  match cargo {
    :anchor => anchor(x, y.abs())
    :cannon => cannon(x, y.abs())
    :silver => if y.abs() > 0.5 { 0.0 } else if y.abs() > 0.34 { 0.6 } else { 1.0 }
    :gold => if y.abs() > 0.5 { 0.0 } else { 0.91 + 0.09 * dome(y / 0.5) }
    :bell => bell(span(x, y) / half)
    :crate => if y.abs() > 0.5 { 0.0 } else { 1.0 }
    :jar => jar(span(x, y) / half)
  }
}

fn span(x: F64, y: F64) -> F64 { (x * x + y * y).sqrt() }

// The upper half of a circle whose radius is 1.
fn dome(out: F64) -> F64 { max(0.0, 1.0 - out * out).sqrt() }

// The arms lie flat, which stands the stock on end and props up the shank.
fn anchor(x: F64, aside: F64) -> F64 {
  if 1.35 < x < 1.7 and aside < 0.2 { return 1.0 }
  if aside < 0.14 { return 0.3 + 0.04 * x }
  thickness = if 0.8 < aside < 1.2 { 0.3 } else { 0.16 }
  if x < -0.9 { 0.22 * dome((span(x + 0.5, aside) - 1.34) / thickness) } else { 0.0 }
}

fn cannon(x: F64, aside: F64) -> F64 {
  if x < -1.3 { return 0.6 * dome(aside / 0.1) }
  is_ring = x > 1.32 or (x + 1.3).floor_mod(0.8) < 0.1
  radius = 0.275 - 0.016 * (x + 1.3) + (if is_ring { 0.025 } else { 0.0 })
  trunnion = if aside < 0.45 { 0.5 * dome((x + 0.1) / 0.09) } else { 0.0 }
  if aside > radius { trunnion } else { (0.3 + radius * dome(aside / radius)) / 0.6 }
}

fn bell(out: F64) -> F64 {
  if out > 1.0 { return 0.0 }
  if out > 0.6 { 0.08 + 3.8 * (1.0 - out) * (1.0 - out) } else { 0.7 + 0.3 * dome(out / 0.6) }
}

fn jar(out: F64) -> F64 {
  if out > 1.0 { 0.0 } else if out > 0.4 { 0.4 + 0.42 * dome(out) } else { 1.0 }
}

// This is 0 in the middle of a stone, and 1 on the oval around it.
fn outward(stone: Stone, x: F64, y: F64) -> F64 { 2.0 * span(x / stone.length, y / stone.width) }

fn boulder(stone: Stone, x: F64, y: F64) -> F64 {
  lumps = noise(x * 1.5 + stone.grain, y * 1.5)
  stone.height * dome(outward(stone, x, y) * (1.35 - 0.35 * lumps)) * (0.6 + 0.4 * lumps)
}

fn block(stone: Stone, x: F64, y: F64) -> F64 {
  wear = 0.08 * noise(x * 2.0 + stone.grain, y * 2.0)
  is_inside = x.abs() + wear < stone.length / 2.0 and y.abs() + wear < stone.width / 2.0
  if is_inside { stone.height - wear } else { 0.0 }
}

// A reef is tilted beds of rock, so its ridges run along it.
fn reef(stone: Stone, x: F64, y: F64) -> F64 {
  out = outward(stone, x, y)
  if out >= 1.0 { return 0.0 }
  ridges = noise(x * 0.16 + stone.grain, y * 0.42)
  crags = noise(x * 0.7 + y * 0.4, y * 0.9 - x * 0.4 + stone.grain)
  stone.height * max(0.0, (0.72 * ridges + 0.28 * crags) * ease(1.0, 0.45, out) - 0.25)
}

// What's left of the ship is a mound of ballast, the keel, two stumps of masts and the ribs.
fn hull(x: F64, y: F64) -> F64 {
  fore = x / (hull_length / 2.0)
  if fore.abs() >= 1.0 { return 0.0 }
  half_beam = 3.8 * (if fore > 0.0 { 1.0 - fore.powi(3) } else { 1.0 - 0.45 * fore * fore })
  out = y.abs() / half_beam
  if out > 1.0 { return 0.0 }
  if span(x - 5.0, y) < 0.45 or span(x + 2.0, y) < 0.55 { return 2.6 }
  if y.abs() < 0.3 { return 1.0 }

  is_rib = x.floor_mod(1.2) < 0.5
  rib = 0.4 + out.powi(3) * (0.6 + 1.2 * noise(x * 0.6, y.sign() * 9.0))
  planking = if out > 0.88 { 0.5 } else { 0.1 }
  max(if is_rib { rib } else { planking }, 0.8 * dome(span(x / 5.0, y / 1.9)))
}
