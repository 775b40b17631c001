// What the page's canvases have in common.
import browser
import math { tau }
import ./picture { Picture }
import ./plane { Point }

pub type Pen = CanvasRenderingContext2D

pub fn image_of(pixels: Picture) -> ImageData {
  ImageData(Uint8ClampedArray(pixels.bytes), pixels.width)
}

// A picture on a canvas of its own, from which it can be scaled and blended.
pub fn sheet_of(pixels: Picture) -> OffscreenCanvas {
  sheet = OffscreenCanvas(pixels.width, pixels.height)
  sheet.get_context("2d")?.put_image_data(image_of(pixels), 0, 0)
  sheet
}

// Begins a path through the points.
pub fn trace_path(pen: Pen, points: [Point]) {
  pen.begin_path()
  for spot in points { pen.line_to(spot.x, spot.y) }
}

pub fn stroke_line(pen: Pen, from: Point, to: Point) {
  trace_path(pen, [from, to])
  pen.stroke()
}

pub fn trace_circle(pen: Pen, middle: Point, radius: F64) {
  pen.begin_path()
  pen.arc(middle.x, middle.y, radius, 0, tau)
}

pub fn stroke_arrow(pen: Pen, from: Point, to: Point, head: F64) {
  back = (from - to).normalize_or_zero() * head
  stroke_line(pen, from, to)
  trace_path(pen, [
    to + back + back.perpendicular() * 0.6,
    to,
    to + back - back.perpendicular() * 0.6,
  ])
  pen.stroke()
}
