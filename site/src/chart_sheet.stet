// A wreck's chart on the page, to zoom in on or to save.
import browser
import extra/zoomable { Zoomable }
import widgets/toasts
import ./canvas
import ./chart
import ./chart_paper
import ./logbook { Logbook }
import ./ship

// The chart has this many pixels for each of its own, so that it stays sharp when it's zoomed.
const sharpness = 2.0

// It doesn't follow changes, so give it a key if the logbook may have any.
pub view ChartSheet(id: Literal, log: Logbook) {
  <div class="chart-sheet">
    <Zoomable label="The chart" most={3.0}>
      <canvas
        id={id}
        width={chart_paper.width * sharpness}
        height={chart_paper.height * sharpness}
        role="img"
        aria-label="A chart of the wreck, her cargo and your dives"
        on.mount={await canvas.keep_painted(element, () => paint(element, log))}
      ></canvas>
    </Zoomable>
  </div>
}

fn paint(surface: HTMLCanvasElement, log: Logbook) {
  pen = surface.get_context("2d") else return
  pen.scale(sharpness, sharpness)
  chart.draw(pen, log, log.seabed())
}

// The chart on the page may have been wiped before the page has heard, so this paints another, off
// the GPU. The paper covers it, so if its corner is clear then the browser has lost that one too.
fn picture_of(log: Logbook) -> Blob? {
  surface = document.create_element("canvas")
  surface.width = chart_paper.width * sharpness
  surface.height = chart_paper.height * sharpness
  pen = try surface.get_context("2d", will_read_frequently: true)
  paint(surface, log)
  if pen.get_image_data(0, 0, 1, 1).data.list()[3] == 0 { return none }
  await surface.blob("image/png")
}

pub action save(log: Logbook) {
  skip if running

  if await picture_of(log) is some(png) {
    Files.download(File([png], "{ship.name(log.site)}.png", type: "image/png"))
  } else {
    toasts.show("This browser couldn't make a picture of the chart.", kind: :error)
  }
}
