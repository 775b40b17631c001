// A dive: the descent, and then what the diver finds.
import widgets/dialog
import widgets/toasts
import ./contacts { Entry }
import ./expedition
import ./finds
import ./pixels { Portrait }
import ./shapes { Shape }

const descent = 1500ms

type Stage = aboard | descending(number: Int) | surfaced(Shape)

var stage = Stage.aboard

// The dive is logged only at the bottom, so one that's called off costs nothing and tells nothing.
pub action dive(entry: Entry) {
  skip if running

  site = expedition.site
  @stage = :descending(entry.number)
  await sleep(descent)
  if expedition.dive(site, entry.contact.thing) {
    @stage = :surfaced(expedition.bottom.things[entry.contact.thing].shape)
  } else {
    @stage = :aboard
    toasts.show("That dive is off, because of what's been done in another tab.")
  }
}

fn come_aboard() {
  dive.stop()
  @stage = :aboard
}

pub view DiveDialog() {
  if @stage == :aboard { return }

  <dialog.AlertDialog class="dive" aria-label="The dive" on.close={come_aboard()}>
    <div class="water">
      for bubble in 1..=9 {
        <span
          class="bubble"
          style.left="{bubble * 37 % 90 + 5}%"
          style.animation-delay="{bubble * -330}ms"
        ></span>
      }
      if @stage is :surfaced(shape) {
        <Portrait shape={shape} width={560} label={finds.name(shape)}/>
      }
    </div>
    <div id="dive-report" role="status">
      if @stage is :descending(number) {
        <h2>"Going down to contact {number}…"</h2>
      } else if @stage is :surfaced(shape) {
        <h2>{finds.name(shape)}</h2>
        <p class="worth">"{finds.worth(shape).with_commas()} doubloons"</p>
        <p>{finds.report(shape, expedition.manifest)}</p>
      }
    </div>
    <button class.primary={@stage is :surfaced(_)} on.click={come_aboard()}>
      if @stage is :surfaced(_) { "Back aboard" } else { "Call it off" }
    </button>
  </dialog.AlertDialog>
}
