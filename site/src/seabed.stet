// A site: the sand, and everything that lies on it. The same number always gives the same site.
import math { tau }
import random { Rng }
import ./cargo { Manifest, drift }
import ./plane { Point, direction, ease, middle, noise, point }
import ./shapes { Shape, Stone }
import ./trail { Current, Piece }

pub const site_count = 9999
pub type SiteNumber = Int where 1 <= it <= site_count

// `facing` is an arrow 1 long, along the thing's length.
pub data Thing { shape: Shape, at: Point, facing: Point, is_raised: Bool = false }

// A thing's place in `things` is its identity, however many passes see it.
pub data Seabed {
  site: SiteNumber,
  manifest: Manifest,
  sinking_point: Point,
  current: Point,
  things: List<Thing>,
}

// The hull is always the first thing.
pub const hull = 0

pub fn Thing.height_at(self, spot: Point) -> F64 {
  if @is_raised { return 0.0 }
  offset = spot - @at
  @shape.height_at(offset.dot(@facing), @facing.cross(offset))
}

pub fn Thing.summit(self) -> Point { @at + @shape.summit().rotate(@facing) }

// In the original layout every site has the same manifest, and in the varied one each has its own.
// A saved logbook names things by their places in one of them, so neither may ever change.
pub type Layout = original | varied

pub fn lay_out(site: SiteNumber, layout: Layout) -> Seabed {
  var rng = random.new(site)
  manifest = if layout == :original { Manifest.original() } else { Manifest.draw(edit rng) }
  flow = direction(rng.float() * tau)
  current = Current { east: percent(flow.x), south: percent(flow.y) }
  pieces = trail.lay(manifest, current, edit rng)
  sinking_point = choose_sinking_point(pieces, edit rng)

  var things: List<Thing> = [dropped(:hull, sinking_point, edit rng)]
  for piece in pieces {
    things.push(dropped(:cargo(piece.lot.cargo), sinking_point + offset_of(piece), edit rng))
  }

  // Some of the blocks lie among the gold, so that a chest can't be known by its place alone.
  if layout == :varied {
    chests = things.filter(it => it.shape is :cargo(:gold)).map(it => it.at)
    for _ in 0..=chests.size { add_decoy(edit things, chests, sinking_point, edit rng) }
  }

  goldfield = sinking_point + flow * (F64(drift(manifest.gold().weight)) / 10.0)
  for _ in 0..5 {
    add_rock(edit things, random_block(edit rng), goldfield, 22.0, edit rng)
  }

  for _ in 0..7 {
    add_rock(edit things, random_reef(edit rng), middle, middle.x, edit rng)
  }

  for _ in 0..8 {
    add_rock(edit things, random_block(edit rng), middle, middle.x, edit rng)
  }

  for _ in 0..40 {
    add_rock(edit things, random_boulder(edit rng), middle, middle.x, edit rng)
  }

  Seabed { site, manifest, sinking_point, current: flow, things }
}

fn percent(share: F64) -> Int { (share * 100.0).round().to_int_clamped(-100, 100) }

fn offset_of(piece: Piece) -> Point { point(F64(piece.east), F64(piece.south)) / 1000.0 }

fn between(low: F64, high: F64, edit rng: Rng) -> F64 { low + (high - low) * rng.float() }

fn dropped(shape: Shape, at: Point, edit rng: Rng) -> Thing {
  Thing { shape, at, facing: direction(rng.float() * tau) }
}

// The ship sinks anywhere that leaves her hull and her whole trail inside the search area.
fn choose_sinking_point(pieces: [Piece], edit rng: Rng) -> Point {
  margin = point(5.0, 5.0)
  var low = point(-18.0, -18.0), high = point(18.0, 18.0)
  for piece in pieces {
    low = low.min(offset_of(piece) - margin)
    high = high.max(offset_of(piece) + margin)
  }

  x = between(-low.x, plane.width - high.x, edit rng)
  point(x, between(-low.y, plane.height - high.y, edit rng))
}

// Puts a rock on clear sand within `spread` of a place. If it finds none, it leaves the rock out.
fn add_rock(edit things: List<Thing>, shape: Shape, near: Point, spread: F64, edit rng: Rng) {
  for _ in 0..40 {
    at = near + point(between(-spread, spread, edit rng), between(-spread, spread, edit rng))
    if has_room(things, shape, at) { return things.push(dropped(shape, at, edit rng)) }
  }
}

// Puts a block within 12 m of a chest, and within 3 m of that chest's distance from the hull. If it
// finds no clear sand there, it leaves the block out.
fn add_decoy(edit things: List<Thing>, chests: [Point], sinking_point: Point, edit rng: Rng) {
  shape = random_block(edit rng)
  for _ in 0..400 {
    outward = chests[rng.below(chests.size)] - sinking_point
    distance = outward.length()
    turn = direction(between(-10.0, 10.0, edit rng) / distance)
    at = sinking_point + outward.rotate(turn) * (1.0 + between(-2.8, 2.8, edit rng) / distance)
    if has_room(things, shape, at) { return things.push(dropped(shape, at, edit rng)) }
  }
}

fn has_room(things: [Thing], shape: Shape, at: Point) -> Bool {
  is_inside = 4.0 < at.x < plane.width - 4.0 and 4.0 < at.y < plane.height - 4.0
  room = shape.radius() + 2.0
  is_inside and things.all(other => (other.at - at).length() > other.shape.radius() + room)
}

// A block is always clearly lower or taller than a gold chest, so a careful reader is never fooled.
fn random_block(edit rng: Rng) -> Shape {
  height = if rng.chance(0.5) { between(0.3, 0.55, edit rng) } else { between(1.25, 1.7, edit rng) }
  (length, width) = (between(1.5, 2.0, edit rng), between(1.0, 1.3, edit rng))
  :block(Stone { length, width, height, grain: between(0.0, 99.0, edit rng) })
}

fn random_boulder(edit rng: Rng) -> Shape {
  length = between(1.4, 3.8, edit rng)
  (width, height) = (length * between(0.6, 1.0, edit rng), length * between(0.25, 0.6, edit rng))
  :boulder(Stone { length, width, height, grain: between(0.0, 99.0, edit rng) })
}

fn random_reef(edit rng: Rng) -> Shape {
  length = between(24.0, 58.0, edit rng)
  width = length * between(0.45, 0.7, edit rng)
  :reef(Stone { length, width, height: 3.6, grain: between(0.0, 99.0, edit rng) })
}

// Noise over the whole site, whose bumps are about `size` meters apart.
fn Seabed.patches(self, spot: Point, size: F64) -> F64 {
  (x, y) = (spot.dot(@current), spot.cross(@current))
  noise(x / size + F64(@site % 100) * 7.0, y / size + F64(@site / 100) * 7.0 + size)
}

// The height of the sand, without its ripples. It rolls gently about 0.
pub fn Seabed.level_at(self, spot: Point) -> F64 { 0.3 * (@patches(spot, 60.0) - 0.5) }

// The height of the sand. In places the current has rippled it, at right angles to its flow.
pub fn Seabed.sand_at(self, spot: Point) -> F64 {
  strength = ease(0.45, 0.8, @patches(spot, 31.0))
  if strength == 0.0 { return @level_at(spot) }
  phase = spot.dot(@current) * tau / 1.7 + 8.0 * @patches(spot, 7.0)
  @level_at(spot) + 0.035 * strength * phase.sin()
}

// How strongly the sand echoes, from soft mud to bright shell gravel.
pub fn Seabed.hardness_at(self, spot: Point) -> F64 {
  0.7 + 0.45 * ease(0.3, 0.7, 0.75 * @patches(spot, 43.0) + 0.25 * @patches(spot, 6.0))
}
