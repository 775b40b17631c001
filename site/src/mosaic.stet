// The echoes of every pass, each laid where it came from. Overlaps average out the speckle, and
// keep the shadows of all their passes.
import ./picture { Picture, echo_color }
import ./plane { Point }

pub const cells_per_meter = 5.0
pub const columns = 1200
pub const rows = 800

// For each cell, how much has been heard from it, how much of that wasn't shadow, and how loud that
// was in all. `changed` holds the cells that are still to be drawn.
pub type Mosaic { heard: List<F32>, lit: List<F32>, loudness: List<F32>, changed: Area? = none }

// A rectangle of cells, with both edges included.
data Area { left: Int, top: Int, right: Int, bottom: Int }

pub data Patch { left: Int, top: Int, picture: Picture }

pub fn Mosaic.new() -> Mosaic {
  silence = List.filled(columns * rows, F32(0.0))
  Mosaic { heard: silence, lit: silence, loudness: silence }
}

// Shares an echo among the four cells around its place. A shadow has no strength.
pub fn Mosaic.add(edit self, place: Point, strength: F64?, weight: F64) {
  (x, y) = (place.x * cells_per_meter - 0.5, place.y * cells_per_meter - 0.5)
  if not (0.0 <= x < F64(columns - 1) and 0.0 <= y < F64(rows - 1)) { return }
  (left, top) = (x.floor().to_int_clamped(0, columns), y.floor().to_int_clamped(0, rows))
  (east, south) = (x - F64(left), y - F64(top))
  cell = top * columns + left
  @add_to_cell(cell, strength, weight * (1.0 - east) * (1.0 - south))
  @add_to_cell(cell + 1, strength, weight * east * (1.0 - south))
  @add_to_cell(cell + columns, strength, weight * (1.0 - east) * south)
  @add_to_cell(cell + columns + 1, strength, weight * east * south)

  area = @changed else Area { left, top, right: left, bottom: top }
  @changed = Area {
    left: min(area.left, left),
    top: min(area.top, top),
    right: max(area.right, left + 1),
    bottom: max(area.bottom, top + 1),
  }
}

fn Mosaic.add_to_cell(edit self, cell: Int, strength: F64?, weight: F64) {
  @heard[cell] += F32(weight)
  if strength is some(loudness) {
    @lit[cell] += F32(weight)
    @loudness[cell] += F32(weight * loudness)
  }
}

// A picture of what has changed since the last call.
pub fn Mosaic.take_changes(edit self) -> Patch? {
  Area { left, top, right, bottom } = try @changed.take()
  var changes = Picture(right - left + 1, bottom - top + 1)
  for y in top..=bottom {
    for x in left..=right {
      cell = y * columns + x
      heard = F64(@heard[cell])
      if heard > 0.0 {
        changes.set(x - left, y - top, echo_color(@strength(cell)), heard * 1.4)
      }
    }
  }

  Patch { left, top, picture: changes }
}

// The share of light is squared, so that one pass's shadow still shows under several others.
fn Mosaic.strength(self, cell: Int) -> F64 {
  heard = F64(@heard[cell])
  F64(@loudness[cell]) / heard * (F64(@lit[cell]) / heard)
}
