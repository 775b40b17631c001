// Converts between places on the seabed and pixels of the map.
import extra/zoomable/zoom { Zoom }
import ./plane { Point, point }

// `width` is the map's, in pixels. The map has the shape of the search area.
pub data Lens { width: F64, zoom: Zoom = Zoom() }

pub fn Lens.height(self) -> F64 { @width * plane.height / plane.width }

// The pixel in the middle of the map.
pub fn Lens.middle(self) -> Point { point(@width, @height()) / 2.0 }

pub fn Lens.pixels_per_meter(self) -> F64 { @width / plane.width * @zoom.scale }

fn Lens.top_left(self) -> Point {
  half = 0.5 / @zoom.scale
  point((@zoom.x - half) * plane.width, (@zoom.y - half) * plane.height)
}

pub fn Lens.pixel(self, place: Point) -> Point { (place - @top_left()) * @pixels_per_meter() }

pub fn Lens.place(self, x: F64, y: F64) -> Point { point(x, y) / @pixels_per_meter() + @top_left() }

test "zoomed in twice on the middle, the map begins a quarter of the way in" {
  lens = Lens { width: 960.0, zoom: Zoom(scale: 2.0) }
  expect lens.place(0.0, 0.0) == point(60.0, 40.0)
  expect lens.pixel(point(120.0, 80.0)) == point(480.0, 320.0)
}
