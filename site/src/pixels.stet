import browser
import ./canvas
import ./picture { Picture }

// A canvas that shows a picture. It's painted once, so give it a key if the picture may change.
pub view Pixels(pixels: Picture, label: Str, ...canvas) {
  <canvas
    ...
    width={pixels.width}
    height={pixels.height}
    role="img"
    aria-label={label}
    on.mount={element.get_context("2d")?.put_image_data(canvas.image_of(pixels), 0, 0)}
  ></canvas>
}
