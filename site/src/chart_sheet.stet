// A wreck's chart on the page, to zoom in on or to save.
import browser
import extra/zoomable { Zoomable }
import widgets/toasts
import ./chart
import ./chart_paper
import ./logbook { Logbook }
import ./seabed { SiteNumber }
import ./ship

// The chart has this many pixels for each of its own, so that it stays sharp when it's zoomed.
const sharpness = 2.0

// It's painted once, so give it a key if the logbook may change.
pub view ChartSheet(id: Literal, log: Logbook) {
  <div class="chart-sheet">
    <Zoomable label="The chart" most={3.0}>
      <canvas
        id={id}
        width={chart_paper.width * sharpness}
        height={chart_paper.height * sharpness}
        role="img"
        aria-label="A chart of the wreck, her cargo and your dives"
        on.mount={paint(element, log)}
      ></canvas>
    </Zoomable>
  </div>
}

fn paint(surface: HTMLCanvasElement, log: Logbook) {
  pen = surface.get_context("2d") else return
  pen.scale(sharpness, sharpness)
  chart.draw(pen, log, log.seabed())
}

pub action save(surface: HTMLCanvasElement, site: SiteNumber) {
  skip if running

  if await surface.blob("image/png") is some(png) {
    Files.download(File([png], "{ship.name(site)}.png", type: "image/png"))
  } else {
    toasts.show("This browser couldn't make a picture of the chart.", kind: :error)
  }
}
