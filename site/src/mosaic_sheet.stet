// The mosaic's picture, on a canvas off the page, from which the map is drawn.
import browser
import ./canvas
import ./mosaic { Patch, columns, rows }

pub var surface = OffscreenCanvas(columns, rows)

// This goes up whenever the picture on the surface changes.
pub var revision = 0

// The surface is painted a patch at a time. So the same pixels are kept here, where a reset of the
// browser's graphics can't wipe them. It's none while the surface is blank.
var backup: ImageData? = none

task restore {
  await canvas.keep_painted(@surface, () => if @backup is some(whole) { put(whole, 0, 0) })
}

fn put(image: ImageData, left: Int, top: Int) {
  @surface.get_context("2d")?.put_image_data(image, left, top)
  @revision += 1
}

pub fn paint(patch: Patch) {
  put(canvas.image_of(patch.picture), patch.left, patch.top)
  whole = @backup else ImageData(columns, rows)
  @backup = whole
  whole.data.update(bytes => {
    for y, row in patch.picture.bytes.chunks(patch.picture.width * 4) {
      start = ((patch.top + y) * columns + patch.left) * 4
      bytes[start..start + row.size].copy_from(row)
    }
  })
}

pub fn clear() {
  @backup = none
  @surface.get_context("2d")?.clear_rect(0, 0, columns, rows)
  @revision += 1
}
