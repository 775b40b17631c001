// The map of the search area.
import browser
import icons { Icon }
import extra/gestures
import extra/zoomable/buttons
import ./canvas
import ./desk
import ./expedition
import ./helm
import ./map_drawing { Scene }
import ./mosaic_sheet
import ./pass { Tow }
import ./shop { Offer }
import ./sweep

// A pass that's cut short where the towing runs out may leave this much over.
const last_meters = 2

pub view SeaMap() {
  live scene = Scene {
    lens: helm.camera,
    towing: sweep.towing,
    plotted: helm.plotted,
    cross: helm.cross,
    entries: desk.entries,
    studied: desk.studied?.number,
    wreck: desk.wreck,
    current: expedition.bottom.current,
  }

  task repaint {
    restart on @scene, mosaic_sheet.revision

    await next_draw()
    surface = document.element("canvas#map")
    await canvas.keep_painted(surface, () => paint(surface, @scene))
  }

  <div class="map">
    <canvas
      id="map"
      role="img"
      aria-label="Sonar mosaic of {expedition.log.passes.size.with_noun("pass", "passes")}"
      class.panning={helm.tool == :pan}
      aria-describedby="map-keys"
      tabindex="0"
      on.keydown={helm.press_key(event)}
      on.blur={helm.drop_gesture()}
      on.mount={follow_size(element)}
      on.pointerdown={helm.press(event)}
      on.pointermove={helm.move(event)}
      on.pointerup={helm.lift(event)}
      on.pointercancel={helm.cancel(event)}
      on.wheel.prevent={helm.follow(gestures.wheel(event, always_zooms: true))}
      on.contextmenu={event.prevent_default()}
    ></canvas>
    <p id="map-keys">
      if helm.cross is none {
        "Press Enter to steer with the keys."
      } else {
        "Arrows steer, finely with Shift. Press Enter at each end of a line, or twice on an echo."
      }
    </p>
  </div>
  <div class="zoom">
    <buttons.Buttons
      can_zoom_in={helm.camera.zoom.scale < helm.closest_zoom}
      can_zoom_out={helm.camera.zoom.scale > 1.0}
      on.zoom={helm.zoom_by(value)}
    />
  </div>
}

pub view MapTools() {
  <div class="row modes">
    <div class="segmented" role="group" aria-label="What a drag does">
      for tool in helm.Tool.all {
        <button aria-pressed={helm.tool == tool} on.click={helm.choose_tool(tool)}>
          {tool.label}
        </button>
      }
    </div>
    <div class="segmented" role="group" aria-label="Height of the sonar">
      for tow in Tow.all {
        <button
          aria-pressed={helm.tow == tow}
          data-tip="Flies {tow.altitude} m up, and sees {tow.reach} m to each side"
          on.click={helm.choose_tow(tow)}
        >
          {tow.label}
        </button>
      }
    </div>
  </div>
  <div class="row towing" tabindex="-1">
    <button disabled={helm.search_line is none} on.click={helm.tow_search_line(event)}>
      <Icon name={icons.route}/>
      "Tow a search line"
    </button>
    if expedition.log.meters_left() <= last_meters and expedition.log.has_room_for(:towing) {
      <Offer extra={:towing}/>
    }
  </div>
}

fn follow_size(surface: HTMLCanvasElement) {
  ResizeObserver(_ => helm.resize(surface.get_bounding_client_rect().width)).observe(surface)
}

// Gives the canvas a pixel for each of the screen's, and draws on it in the page's own.
fn paint(surface: HTMLCanvasElement, scene: Scene) {
  density = window.device_pixel_ratio
  width = (scene.lens.width * density).round().to_int_clamped()
  height = (scene.lens.height() * density).round().to_int_clamped()
  if surface.width != width { surface.width = width }
  if surface.height != height { surface.height = height }

  pen = surface.get_context("2d") else return
  pen.set_transform(density, 0, 0, density, 0, 0)
  map_drawing.draw(pen, scene, mosaic_sheet.surface)
}
