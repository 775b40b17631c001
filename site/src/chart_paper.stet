// The sheet that the chart is drawn on, with its border and its compass rose.
import browser
import math { tau }
import ./canvas { Pen, stroke_line, trace_circle, trace_path }
import ./plane { Point, direction, point }

pub const width = 1360.0
pub const height = 1100.0
pub const ink = "#3b2a1a"
pub const faint_ink = "rgb(59 42 26 / 0.5)"
pub const red_ink = "#a5301f"
pub const paper = "#f1e3c0"

pub const pixels_per_meter = 5.0
const corner: Point = point(80.0, 120.0)

// Where a place on the seabed is on the sheet.
pub fn locate(place: Point) -> Point { corner + place * pixels_per_meter }

// Writes text with its middle at a spot. `style` is the start of a CSS font, such as "italic 20px".
pub fn write(pen: Pen, text: Str, spot: Point, style: Str, color: Str = ink) {
  pen.font = "{style} 'Iowan Old Style', Georgia, 'Liberation Serif', serif"
  pen.text_align = :center
  pen.text_baseline = :middle

  // An outline in the paper's color keeps the words clear of whatever is behind them.
  pen.stroke_style = "rgb(236 222 184 / 0.8)"
  pen.line_width = 5
  pen.line_join = :round
  pen.stroke_text(text, spot.x, spot.y)
  pen.fill_style = color
  pen.fill_text(text, spot.x, spot.y)
}

pub fn lay_sheet(pen: Pen) {
  (x, y) = (width / 2.0, height / 2.0)
  age = pen.create_radial_gradient(x, y, 380, x, y, 900)
  age.add_color_stop(0, paper)
  age.add_color_stop(1, "#d8bd88")
  pen.fill_style = age
  pen.fill_rect(0, 0, width, height)
  draw_border(pen)
}

// Begins a path round the search area, this many pixels outside it.
pub fn trace_area(pen: Pen, margin: F64) {
  size = point(plane.width, plane.height) * pixels_per_meter + point(margin, margin) * 2.0
  pen.begin_path()
  pen.rect(corner.x - margin, corner.y - margin, size.x, size.y)
}

// Each bar of the border is 10 m long.
fn draw_border(pen: Pen) {
  pen.stroke_style = ink
  for (margin, thickness) in [(0.0, 1.0), (7.0, 1.0), (14.0, 2.5)] {
    pen.line_width = thickness
    trace_area(pen, margin)
    pen.stroke()
  }

  pen.line_width = 7
  pen.set_line_dash([10.0 * pixels_per_meter])
  trace_area(pen, 3.5)
  pen.stroke()
  pen.set_line_dash([])
}

pub fn draw_compass_rose(pen: Pen, middle: Point) {
  pen.line_width = 1
  pen.stroke_style = "rgb(59 42 26 / 0.12)"
  for rhumb in 0..16 {
    stroke_line(pen, middle, middle + direction(F64(rhumb) * tau / 16.0) * width)
  }

  pen.stroke_style = ink
  for radius in [44.0, 49.0] {
    trace_circle(pen, middle, radius)
    pen.stroke()
  }

  for eighth in [1, 3, 5, 7, 0, 2, 4, 6] {
    way = direction(F64(eighth) * tau / 8.0)
    tip = middle + way * (if eighth % 2 == 0 { 70.0 } else { 44.0 })
    for (side, color) in [(1.0, ink), (-1.0, paper)] {
      trace_path(pen, [middle, tip, middle + (way + way.perpendicular() * side) * 10.0, middle])
      pen.fill_style = color
      pen.fill()
      pen.stroke()
    }
  }

  write(pen, "N", middle - point(0.0, 84.0), "bold 22px", color: red_ink)
}
