// Plays the logbook's passes out over time. The mosaic is never saved: after a reload, it's simply
// swept again.
import browser
import ./canvas
import ./expedition
import ./mosaic
import ./pass { Pass }
import ./survey { Sighting, Survey }

// In meters a second. The boat hurries while another pass is waiting.
const towing_speed = 55.0
const hurried_speed = 300.0

pub data Towing { pass: Pass, along: F64 }

pub var towing: Towing? = none
pub var sightings: List<Sighting> = []
pub var sheet: OffscreenCanvas? = none

// How often the sheet has been painted again after a reset of the browser's graphics.
pub var restorations = 0
var is_wiped = false

task follow_logbook {
  restart on expedition.site, expedition.layout

  loop { await sweep_afresh() }
}

// This returns only if a pass that it has begun leaves the logbook, as when the storage is cleared.
fn sweep_afresh() {
  blank = OffscreenCanvas(mosaic.columns, mosaic.rows)
  pen = blank.get_context("2d") else panic("a new canvas has a 2D context")
  (@sheet, @sightings) = (blank, [])
  blank.on_contextrestored(_ => @is_wiped = true)
  var work = Survey(), passes = List<Pass>()
  var last_frame = await Window.next_frame()
  loop {
    now = await Window.next_frame()
    if not expedition.log.passes.starts_with(passes) { return }
    passes = expedition.log.passes

    // A hidden tab gets no frames, so a long gap counts as a short one.
    seconds = min(now - last_frame, 100.0) / 1000.0
    last_frame = now
    speed = if work.passes_done + 1 < passes.size { hurried_speed } else { towing_speed }
    work.advance(expedition.bottom, expedition.log, speed * seconds)
    if @is_wiped {
      work.mark_all_changed()
      (@is_wiped, @restorations) = (false, @restorations + 1)
    }

    if work.take_changes() is some(patch) {
      pen.put_image_data(canvas.image_of(patch.picture), patch.left, patch.top)
    }

    if @sightings != work.sightings { @sightings = work.sightings }
    @towing = passes.get(work.passes_done).map(pass => Towing { pass, along: work.along() })
    if @towing is none {
      await until expedition.log.passes != passes or @is_wiped
      last_frame = await Window.next_frame()
    }
  }
}
