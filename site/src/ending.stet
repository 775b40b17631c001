// The end of an expedition.
import browser
import widgets/dialog
import widgets/toasts
import ./chart_sheet { ChartSheet }
import ./expedition
import ./finds
import ./seabed { site_count }
import ./wreck_number

// The chart gives the answers away, so this asks first if there are dives to lose.
pub action finish() {
  skip if running

  (site, left) = (expedition.site, expedition.log.dives_left())
  if left > 0 {
    is_sure = await dialog.confirm(
      "Give up {left.with_noun("dive", "dives")}?",
      detail: "The chart shows where everything lay, so drawing it ends the search.",
      accept: "End the search",
      decline: "Keep searching",
    )

    if not is_sure { return }
  }

  expedition.close(site)
}

// On a phone the buttons are far down the page, and the next wreck's map is at the top.
fn show_map() { Window.scroll("html", 0, 0) }

fn sail_on() {
  expedition.sail_on()
  show_map()
}

// Returns the reason if she can't sail to what she typed.
fn sail_to(typed: Str) -> Text? {
  site = wreck_number.read(typed)
    else return "A wreck's number is a whole number from 1 to {site_count.with_commas()}."

  match expedition.sail_to(site) {
    :charted => return "You have already charted wreck {site}."
    :behind => toasts.show("That trip is off, because of what's been done in another tab.")
    :made => {}
  }

  show_map()
  none
}

view SailByNumber() {
  var typed = ""
  var refusal: Text? = none

  fn submit() {
    @refusal = sail_to(@typed)
    if @refusal is not none { Window.scroll_into_view("trip-refusal") }
  }

  <form class="by-number" on.submit={submit()}>
    <label>
      "Wreck number"
      <input
        inputmode="numeric"
        autocomplete="off"
        aria-invalid={@refusal is not none}
        aria-describedby="trip-refusal"
        value={edit @typed}
        on.input={@refusal = none}
      />
    </label>
    <button>"Sail there"</button>
    <small id="trip-refusal" class="danger" role="alert">{@refusal else ""}</small>
  </form>
}

pub view Ending() {
  <main class="ending">
    <div class="sheet"><ChartSheet id="chart" log={expedition.log}/></div>
    <section class="panel" aria-labelledby="verdict" tabindex="-1" autofocus>
      <h2 id="verdict">{finds.verdict(expedition.raised, expedition.manifest)}</h2>
      if expedition.raised.is_empty() { <p class="muted">"You made no dives."</p> }
      <ul class="list" id="finds">
        for index, shape in expedition.raised key index {
          <li>
            <div>{finds.name(shape)}</div>
            <div class="worth">{finds.worth(shape).with_commas()}</div>
          </li>
        }
      </ul>
      <p id="total">
        <strong>"{expedition.haul.with_commas()} doubloons"</strong>
        " of a possible {finds.best_haul(expedition.manifest).with_commas()}"
      </p>
      <ul class="list" id="account">
        <li><div>"Spent"</div><div class="worth">{expedition.log.spent().with_commas()}</div></li>
        <li>
          <div>"Profit"</div>
          <div class="worth">{finds.signed(finds.profit(expedition.log, expedition.bottom))}</div>
        </li>
      </ul>
      if expedition.next_site is some(next) {
        <button class="primary" on.click={sail_on()}>"Sail to the next wreck"</button>
        if next != expedition.site % site_count + 1 {
          <small id="next-wreck" class="muted">
            "The next that you haven't charted is wreck {next}."
          </small>
        }
        <SailByNumber/>
      } else {
        <p id="voyage-over">"You have charted all {site_count.with_commas()} wrecks."</p>
      }
      <button on.click={chart_sheet.save(expedition.log)}>"Save the chart as a picture"</button>
    </section>
  </main>
}
