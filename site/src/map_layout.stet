// Where the map's legends and the wreck's label go. Everything here is in pixels of the map.
import ./lens { Lens }
import ./plane { Point, point }

// In meters from the middle of the hull.
const label_distance = 14.0

pub data Area { corner: Point, size: Point }

pub fn Area.middle(self) -> Point { @corner + @size / 2.0 }

fn Area.overlaps(self, other: Area) -> Bool {
  (apart, reach) = (other.middle() - @middle(), (@size + other.size) / 2.0)
  apart.x.abs() < reach.x and apart.y.abs() < reach.y
}

// The label goes up the current from the hull, where there's no cargo to hide. If it would run off
// the side of the search area, it's brought in above or below the hull, away from the trail.
pub fn wreck_label(lens: Lens, wreck: Point, current: Point, size: Point) -> Area {
  (first, last) = (lens.pixel(point(0.0, 0.0)), lens.pixel(point(plane.width, plane.height)) - size)
  var corner = lens.pixel(wreck - current * label_distance) - size / 2.0
  if not (first.x <= corner.x <= last.x) {
    south = if current.y > 0.0 { -label_distance } else { label_distance }
    corner.y = lens.pixel(wreck + point(0.0, south)).y - size.y / 2.0
  }

  Area { corner: corner.min(last).max(first), size }
}

pub data Legends { current: Area, scale: Area }

pub fn scale_meters(lens: Lens) -> Int {
  if lens.zoom.scale > 2.0 { 5 } else { 20 }
}

// The current's legend is at the top left, and the scale at the bottom left. One that would cover
// the wreck's label joins the other, since the label itself might hide the gold if it moved.
pub fn legends(lens: Lens, label: Area?) -> Legends {
  bar = F64(scale_meters(lens)) * lens.pixels_per_meter()
  var current = Area { corner: point(8.0, 8.0), size: point(90.0, 26.0) }
  var scale = Area { corner: point(8.0, lens.height() - 28.0), size: point(bar + 54.0, 20.0) }
  if label?.overlaps(current) == true {
    current.corner.y = scale.corner.y - current.size.y - 2.0
  } else if label?.overlaps(scale) == true {
    scale.corner.y = current.corner.y + current.size.y + 2.0
  }

  Legends { current, scale }
}
