// The end of an expedition.
import browser
import extra/zoomable { Zoomable }
import widgets/dialog
import widgets/toasts
import ./chart
import ./chart_paper
import ./expedition
import ./finds
import ./ship

// The chart has this many pixels for each of its own, so that it stays sharp when it's zoomed.
const sharpness = 2.0

// The chart gives the answers away, so this asks first if there are dives to lose.
pub action finish() {
  skip if running

  (site, left) = (expedition.site, expedition.log.dives_left())
  if left > 0 {
    is_sure = await dialog.confirm(
      "Give up {left.with_noun("dive", "dives")}?",
      detail: "The chart shows where everything lay, so drawing it ends the search.",
      accept: "End the search",
      decline: "Keep searching",
    )

    if not is_sure { return }
  }

  expedition.close(site)
}

fn paint(surface: HTMLCanvasElement) {
  pen = surface.get_context("2d") else return
  pen.scale(sharpness, sharpness)
  chart.draw(pen, expedition.log, expedition.bottom)
}

action save_chart() {
  skip if running

  name = "{ship.name(expedition.site)}.png"
  if await document.element("canvas#chart").blob("image/png") is some(png) {
    Files.download(File([png], name, type: "image/png"))
  } else {
    toasts.show("This browser couldn't make a picture of the chart.", kind: :error)
  }
}

pub view Ending() {
  <main class="ending">
    <div class="sheet">
      <Zoomable label="The chart" most={3.0}>
        <canvas
          id="chart"
          width={chart_paper.width * sharpness}
          height={chart_paper.height * sharpness}
          role="img"
          aria-label="A chart of the wreck, her cargo and your dives"
          on.mount={paint(element)}
        ></canvas>
      </Zoomable>
    </div>
    <section class="panel" aria-labelledby="verdict" tabindex="-1" autofocus>
      <h2 id="verdict">{finds.verdict(expedition.raised, expedition.manifest)}</h2>
      if expedition.raised.is_empty() { <p class="muted">"You made no dives."</p> }
      <ul class="list" id="finds">
        for index, shape in expedition.raised key index {
          <li>
            <div>{finds.name(shape)}</div>
            <div class="worth">{finds.worth(shape).with_commas()}</div>
          </li>
        }
      </ul>
      <p id="total">
        <strong>"{expedition.haul.with_commas()} doubloons"</strong>
        " of a possible {finds.best_haul(expedition.manifest).with_commas()}"
      </p>
      <ul class="list" id="account">
        <li><div>"Spent"</div><div class="worth">{expedition.log.spent().with_commas()}</div></li>
        <li>
          <div>"Profit"</div>
          <div class="worth">{finds.signed(finds.profit(expedition.log, expedition.bottom))}</div>
        </li>
      </ul>
      <button class="primary" on.click={expedition.sail_on()}>"Sail to the next wreck"</button>
      <button on.click={save_chart()}>"Save the chart as a picture"</button>
    </section>
  </main>
}
