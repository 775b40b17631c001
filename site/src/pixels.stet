import browser
import ./canvas
import ./picture { Picture }
import ./portrait
import ./shapes { Shape }

// A canvas that shows a picture. It doesn't follow changes, so give it a key if the picture may
// have any.
pub view Pixels(pixels: Picture, label: Str) {
  <canvas
    width={pixels.width}
    height={pixels.height}
    role="img"
    aria-label={label}
    aria-hidden={label.is_empty()}
    on.mount={await canvas.keep_painted(element, () => paint(element, pixels))}
  ></canvas>
}

fn paint(surface: HTMLCanvasElement, pixels: Picture) {
  surface.get_context("2d")?.put_image_data(canvas.image_of(pixels), 0, 0)
}

pub view Portrait(shape: Shape, width: Size, label: Str) {
  live likeness = portrait.draw(shape, width)

  <Pixels pixels={@likeness} label={label}/>
}
