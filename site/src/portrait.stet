// A thing as a diver's lamp shows it, drawn from the same shape that casts its sonar shadow.
import vectors { Vec3, vec3 }
import ./picture { Color, Picture, rgb }
import ./plane { Point, direction, ease, noise, point }
import ./shapes { Shape }
import ./surfaces

// The eye looks down at this angle, on a thing that's turned by the other. Both are in radians.
const tilt = 0.5
const turn = 0.6

// The picture is three quarters as high as it's wide, and is clear around a patch of sand.
pub fn draw(shape: Shape, width: Size) -> Picture {
  var pixels = Picture(width, width * 3 / 4)
  reach = max(max(shape.radius(), 1.5), shape.height_at(0.0, 0.0) + 0.5)
  scale = F64(width) / (2.0 * reach)
  (forward, up, turned) = (tilt.sin() * scale, tilt.cos() * scale, direction(turn))
  for column in 0..width {
    // Each column is painted from front to back, so only what rises above `skyline` still shows.
    var skyline: Int = pixels.height
    for step in 0..width {
      seen = point(F64(column), F64(step)) / scale - point(reach, reach)
      spot = seen.rotate(turned)
      height = shape.height_at(spot.x, spot.y)
      foot = F64(pixels.height) * 0.68 - seen.y * forward
      top = (foot - height * up).to_int_clamped(0, pixels.height)
      if top >= skyline { continue }
      light = if height > 0.0 { light_on(shape, spot) } else { light_on_sand(shape, spot) }
      for row in top..skyline {
        if height > 0.0 {
          color = surfaces.color(shape, spot.x, spot.y, min((foot - F64(row)) / up, height))
          pixels.set(column, row, color * light)
        } else {
          pixels.set(column, row, sand(spot) * light, ease(reach, reach * 0.6, seen.length()))
        }
      }

      skyline = top
    }
  }

  pixels
}

const lamp: Vec3<F64> = vec3(-0.2, -0.7, 0.686)

fn light_on(shape: Shape, spot: Point) -> F64 {
  // The slope is taken all round a small circle, so that an upright wall faces the right way too.
  var downhill = point(0.0, 0.0)
  for index in 0..24 {
    way = direction(F64(index * 15).to_radians())
    beside = spot + way * 0.04
    downhill -= way * shape.height_at(beside.x, beside.y)
  }

  normal = vec3(downhill.x, downhill.y, 0.48).normalize_or_zero()
  facing = max(normal.dot(lamp), 0.0)
  0.48 + 0.62 * facing + 0.25 * facing.powi(12)
}

// The sand is darker where the thing stands between it and the lamp.
fn light_on_sand(shape: Shape, spot: Point) -> F64 {
  var light = 1.0
  for index in 1..=8 {
    ray = lamp * (F64(index) * 0.12)
    if shape.height_at(spot.x + ray.x, spot.y + ray.y) > ray.z { light *= 0.87 }
  }

  light
}

fn sand(spot: Point) -> Color {
  rgb(164.0, 152.0, 116.0) * (0.8 + 0.2 * noise(spot.x * 30.0, spot.y * 30.0))
}
