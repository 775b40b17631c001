// The colors of things, which only a diver sees.
import ./picture { Color, rgb }
import ./plane { ease, noise }
import ./shapes { Shape }

// The color at `x` along a thing, `y` across it and `z` above the sand, in meters.
pub fn color(shape: Shape, x: F64, y: F64, z: F64) -> Color {
  stains =
    0.6 * noise(x * 4.0 + y * 3.0, z * 5.0 + y * 3.0) + 0.4 * noise((x - y) * 17.0, (z + y) * 17.0)
  clean = match shape {
    :cargo(:anchor) => rgb(128.0, 66.0, 40.0)
    :cargo(:cannon) => rgb(70.0, 132.0, 118.0)
    :cargo(:silver) => silver(x, y, z)
    :cargo(:gold) => chest(x, y, z)
    :cargo(:bell) => banded(rgb(206.0, 154.0, 72.0), z, [0.2, 0.78, 0.86])
    :cargo(:crate) => crate(x, y, z)
    :cargo(:jar) => jar(x, y, z)
    else => rock(stains)
  }

  clean * (0.82 + 0.3 * stains)
}

// Whether `at` is on one of a row of thin joints, which are `spacing` apart.
fn is_joint(at: F64, spacing: F64) -> Bool { (at + 0.012).floor_mod(spacing) < 0.024 }

fn banded(base: Color, z: F64, bands: [F64]) -> Color {
  if bands.any(band => z.is_near(band, 0.018)) { base * 0.6 } else { base }
}

fn silver(x: F64, y: F64, z: F64) -> Color {
  is_gap = x.abs().is_near(0.27, 0.015) or y.abs() < 0.2 and is_joint(y, 0.17) or is_joint(z, 0.135)
  if is_gap { rgb(70.0, 78.0, 88.0) } else { rgb(206.0, 216.0, 226.0) }
}

fn chest(x: F64, y: F64, z: F64) -> Color {
  if x.abs() < 0.03 and 0.5 < z < 0.6 { return rgb(20.0, 12.0, 6.0) }
  is_lock = x.abs() < 0.13 and 0.42 < z < 0.7
  is_strap = x.abs().is_near(0.5, 0.07) or (x.abs() > 0.73 and (y.abs() > 0.43 or z > 0.8))
  if is_lock or is_strap or z.is_near(0.64, 0.03) { return rgb(255.0, 204.0, 72.0) }
  rgb(118.0, 64.0, 34.0) * (if z < 0.8 and is_joint(z, 0.21) { 0.6 } else { 1.0 })
}

fn crate(x: F64, y: F64, z: F64) -> Color {
  edges = [x.abs() > 0.68, y.abs() > 0.38, z > 1.28 or z < 0.12].count(is_near => is_near)
  is_gap = if z > 1.39 { is_joint(y, 0.2) } else { is_joint(z, 0.24) }
  rgb(166.0, 134.0, 90.0) * (if edges >= 2 { 0.7 } else if is_gap { 0.45 } else { 1.0 })
}

fn jar(x: F64, y: F64, z: F64) -> Color {
  is_mouth = x.hypot(y) < 0.13
  if is_mouth { rgb(40.0, 20.0, 14.0) } else { banded(rgb(206.0, 118.0, 72.0), z, [0.8, 0.9, 1.4]) }
}

fn rock(stains: F64) -> Color {
  (stone, weed) = (rgb(128.0, 130.0, 132.0), rgb(74.0, 104.0, 66.0))
  stone + (weed - stone) * ease(0.48, 0.66, stains)
}
