// The end of an expedition.
import browser
import widgets/dialog
import ./chart_sheet { ChartSheet }
import ./expedition
import ./finds

// The chart gives the answers away, so this asks first if there are dives to lose.
pub action finish() {
  skip if running

  (site, left) = (expedition.site, expedition.log.dives_left())
  if left > 0 {
    is_sure = await dialog.confirm(
      "Give up {left.with_noun("dive", "dives")}?",
      detail: "The chart shows where everything lay, so drawing it ends the search.",
      accept: "End the search",
      decline: "Keep searching",
    )

    if not is_sure { return }
  }

  expedition.close(site)
}

// On a phone the button is far down the page, and the next wreck's map is at the top.
fn sail_on() {
  expedition.sail_on()
  Window.scroll("html", 0, 0)
}

pub view Ending() {
  <main class="ending">
    <div class="sheet"><ChartSheet id="chart" log={expedition.log}/></div>
    <section class="panel" aria-labelledby="verdict" tabindex="-1" autofocus>
      <h2 id="verdict">{finds.verdict(expedition.raised, expedition.manifest)}</h2>
      if expedition.raised.is_empty() { <p class="muted">"You made no dives."</p> }
      <ul class="list" id="finds">
        for index, shape in expedition.raised key index {
          <li>
            <div>{finds.name(shape)}</div>
            <div class="worth">{finds.worth(shape).with_commas()}</div>
          </li>
        }
      </ul>
      <p id="total">
        <strong>"{expedition.haul.with_commas()} doubloons"</strong>
        " of a possible {finds.best_haul(expedition.manifest).with_commas()}"
      </p>
      <ul class="list" id="account">
        <li><div>"Spent"</div><div class="worth">{expedition.log.spent().with_commas()}</div></li>
        <li>
          <div>"Profit"</div>
          <div class="worth">{finds.signed(finds.profit(expedition.log, expedition.bottom))}</div>
        </li>
      </ul>
      <button class="primary" on.click={sail_on()}>"Sail to the next wreck"</button>
      <button on.click={chart_sheet.save(document.element("canvas#chart"), expedition.site)}>
        "Save the chart as a picture"
      </button>
    </section>
  </main>
}
