// Plays the logbook's passes out over time. The mosaic is never saved: after a reload, it's simply
// swept again.
import ./expedition
import ./mosaic_sheet
import ./pass { Pass }
import ./survey { Sighting, Survey }

// In meters a second. The boat hurries while another pass is waiting.
const towing_speed = 55.0
const hurried_speed = 300.0

pub data Towing { pass: Pass, along: F64 }

pub var towing: Towing? = none
pub var sightings: List<Sighting> = []

task follow_logbook {
  restart on expedition.site, expedition.layout

  loop { await sweep_afresh() }
}

// This returns only if a pass that it has begun leaves the logbook, as when the storage is cleared.
// The survey is a local because it's large, and a var would be copied on each frame.
fn sweep_afresh() {
  mosaic_sheet.clear()
  @sightings = []
  var work = Survey(), passes = List<Pass>()
  var last_frame = await Window.next_frame()
  loop {
    now = await Window.next_frame()
    if not expedition.log.passes.starts_with(passes) { return }
    passes = expedition.log.passes

    meters = meters_in_frame(now - last_frame, is_hurried: work.passes_done + 1 < passes.size)
    last_frame = now
    work.advance(expedition.bottom, expedition.log, meters)
    if work.take_changes() is some(patch) { mosaic_sheet.paint(patch) }
    publish(work, passes)

    if @towing is none {
      await until expedition.log.passes != passes
      last_frame = await Window.next_frame()
    }
  }
}

// A hidden tab gets no frames, so a long gap counts as a short one.
fn meters_in_frame(milliseconds: F64, is_hurried: Bool) -> F64 {
  seconds = min(milliseconds, 100.0) / 1000.0
  (if is_hurried { hurried_speed } else { towing_speed }) * seconds
}

// Tells the page what the sonar has heard, and where the boat is.
fn publish(work: Survey, passes: [Pass]) {
  if @sightings != work.sightings { @sightings = work.sightings }
  @towing = passes.get(work.passes_done).map(pass => Towing { pass, along: work.along() })
}
