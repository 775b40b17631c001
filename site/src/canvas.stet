// What the page's canvases have in common.
import browser
import math { tau }
import ./picture { Picture }
import ./plane { Point }

pub type Pen = CanvasRenderingContext2D

pub fn image_of(pixels: Picture) -> ImageData {
  ImageData(Uint8ClampedArray(pixels.bytes), pixels.width)
}

// A browser that resets its graphics wipes every canvas, and its pen's settings. So this paints
// again each time that it has recovered, and never returns.
pub fn keep_painted(surface: EventTarget, paint: fn()) {
  loop {
    paint()
    _ = await next_recovery(surface)
  }
}

// The browser has a type for a canvas on the page, and another for one that's off it.
fn next_recovery(surface: EventTarget) -> Event {
  if surface.as<OffscreenCanvas>() is some(sheet) { return await sheet.next_contextrestored() }
  on_page = surface.as<HTMLCanvasElement>() else panic("only a canvas is painted")
  await on_page.next_contextrestored()
}

// A picture on a canvas of its own, from which it can be scaled and blended. It's kept off the GPU,
// where a reset could wipe it before it's used.
pub fn sheet_of(pixels: Picture) -> OffscreenCanvas {
  sheet = OffscreenCanvas(pixels.width, pixels.height)
  sheet.get_context("2d", will_read_frequently: true)?.put_image_data(image_of(pixels), 0, 0)
  sheet
}

// Begins a path through the points.
pub fn trace_path(pen: Pen, points: [Point]) {
  pen.begin_path()
  for spot in points { pen.line_to(spot.x, spot.y) }
}

pub fn stroke_line(pen: Pen, from: Point, to: Point) {
  trace_path(pen, [from, to])
  pen.stroke()
}

pub fn trace_circle(pen: Pen, middle: Point, radius: F64) {
  pen.begin_path()
  pen.arc(middle.x, middle.y, radius, 0, tau)
}

pub fn stroke_arrow(pen: Pen, from: Point, to: Point, head: F64) {
  back = (from - to).normalize_or_zero() * head
  stroke_line(pen, from, to)
  trace_path(pen, [
    to + back + back.perpendicular() * 0.6,
    to,
    to + back - back.perpendicular() * 0.6,
  ])
  pen.stroke()
}
