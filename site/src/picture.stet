// Pictures as plain pixels, and the colors of a sonar's display.

// Each channel runs from 0 to 255.
pub data Color { red: F64, green: F64, blue: F64 }
pub Color is vector

pub fn rgb(red: F64, green: F64, blue: F64) -> Color { Color { red, green, blue } }

// It has four bytes for each pixel, row by row, as a canvas takes them.
pub type Picture {
  pub readonly width: Size,
  pub readonly height: Size,
  pub readonly bytes: List<u8>,
}

// A new picture is clear.
pub fn Picture.new(width: Size, height: Size) -> Picture {
  Picture { width, height, bytes: List.filled(width * height * 4, u8(0)) }
}

pub fn Picture.set(edit self, x: Int, y: Int, color: Color, opacity: F64 = 1.0) {
  at = (y * @width + x) * 4
  @bytes[at] = to_byte(color.red)
  @bytes[at + 1] = to_byte(color.green)
  @bytes[at + 2] = to_byte(color.blue)
  @bytes[at + 3] = to_byte(opacity * 255.0)
}

fn to_byte(level: F64) -> u8 { u8(level.to_int_clamped(0, 255)) }

// The colors for strengths of 0, 0.5, 1 and so on.
const amber = [
  rgb(8.0, 5.0, 6.0),
  rgb(92.0, 47.0, 18.0),
  rgb(174.0, 108.0, 36.0),
  rgb(232.0, 170.0, 70.0),
  rgb(252.0, 220.0, 140.0),
  rgb(255.0, 250.0, 226.0),
]

pub fn echo_color(strength: F64) -> Color {
  level = (strength * 2.0).clamp(0.0, F64(amber.size - 1))
  below = level.floor().to_int_clamped(0, amber.size - 2)
  amber[below] + (amber[below + 1] - amber[below]) * (level - F64(below))
}
