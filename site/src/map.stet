// The map of the search area.
import browser
import ./lens { Lens }
import ./map_drawing { Scene }
import ./sweep

pub view SeaMap() {
  var lens = Lens { width: 960.0 }
  live scene = Scene { lens: @lens, towing: sweep.towing }

  task repaint {
    restart on @scene

    await next_draw()
    surface = document.element("canvas#map")
    paint(surface, @scene)
  }

  <div class="map">
    <canvas
      id="map"
      role="img"
      aria-label="Sonar mosaic"
      on.mount={
        ResizeObserver(_ => @lens.width = max(element.get_bounding_client_rect().width, 1.0))
          .observe(element)
      }
    ></canvas>
  </div>
}

// Gives the canvas a pixel for each of the screen's, and draws on it in the page's own.
fn paint(surface: HTMLCanvasElement, scene: Scene) {
  density = window.device_pixel_ratio
  width = (scene.lens.width * density).round().to_int_clamped()
  if surface.width != width {
    surface.width = width
    surface.height = (scene.lens.height() * density).round().to_int_clamped()
  }

  pen = surface.get_context("2d") else return
  pen.set_transform(density, 0, 0, density, 0, 0)
  map_drawing.draw(pen, scene, sweep.sheet)
}
