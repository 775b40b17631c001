// Places in the search area, in meters east and south of its northwest corner.
import shading
import vectors

pub const width = 240.0
pub const height = 160.0

pub type Point = vectors.Vec2<F64>

pub const middle: Point = point(width / 2.0, height / 2.0)

pub fn point(x: F64, y: F64) -> Point { vectors.vec2(x, y) }

// An arrow 1 long, turned this many radians clockwise from east.
pub fn direction(angle: F64) -> Point { point(angle.cos(), angle.sin()) }

// The compass bearing of an arrow, such as "045°".
pub fn bearing(arrow: Point) -> Text {
  degrees = arrow.x.atan2(-arrow.y).to_degrees().round().to_int_clamped()
  "{degrees.floor_mod(360).zero_pad(3)}°"
}

// Smooth noise from 0 to 1, whose bumps are about 1 apart.
pub fn noise(x: F64, y: F64) -> F64 { F64(shading.noise(shading.vec2(F32(x), F32(y)))) }

// Eases from 0 to 1 as `x` goes from `from` to `to`.
pub fn ease(from: F64, to: F64, x: F64) -> F64 {
  share = ((x - from) / (to - from)).clamp(0.0, 1.0)
  share * share * (3.0 - 2.0 * share)
}

expect bearing(point(0.0, -1.0)) == "000°"
expect bearing(point(5.0, 5.0)) == "135°"
expect bearing(point(-1.0, 0.0)) == "270°"
expect bearing(point(-0.001, -1.0)) == "000°"
