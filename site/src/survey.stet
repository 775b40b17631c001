// Tows the sonar along the passes, a ping at a time, and gathers what it hears.
import ./finds
import ./logbook { Logbook }
import ./mosaic { Mosaic, Patch }
import ./plane { ease }
import ./seabed { Seabed }
import ./sonar { Beam }

const ping_spacing: F64 = 1.0 / mosaic.cells_per_meter

// A pass has had an echo from a thing.
pub data Sighting { thing: Size, pass: Size }

pub type Survey {
  mosaic: Mosaic,
  pub readonly sightings: List<Sighting> = [],
  pub readonly passes_done: Size = 0,
  pings_done: Size = 0,
}

pub fn Survey.new() -> Survey { Survey { mosaic: Mosaic() } }

// How many meters of the unfinished pass have been swept.
pub fn Survey.along(self) -> F64 { F64(@pings_done) * ping_spacing }

// Tows the sonar on by about this many meters, or to the end of the last pass.
pub fn Survey.advance(edit self, seabed: Seabed, log: Logbook, meters: F64) {
  var pings = (meters / ping_spacing).ceil().to_int_clamped()
  while pings > 0 and log.passes.get(@passes_done) is some(pass) {
    bottom = finds.seabed_during(@passes_done, log, copy seabed)
    while pings > 0 and @along() <= pass.length() {
      place = pass.place(@along())
      for outward in [pass.starboard(), -pass.starboard()] {
        @listen(bottom, Beam { sonar: place, outward, tow: pass.tow, step: ping_spacing })
      }

      @pings_done += 1
      pings -= 1
    }

    if @along() > pass.length() { (@passes_done, @pings_done) = (@passes_done + 1, 0) }
  }
}

fn Survey.listen(edit self, seabed: Seabed, beam: Beam) {
  var last_heard: Size? = none
  for index, echo in sonar.ping(seabed, beam) {
    if beam.is_blind_at(index) { continue }
    place = beam.place(index)

    // A strip fades over its last meter, which hides the seams between strips.
    weight = ease(beam.tow.reach, beam.tow.reach - 1.0, F64(index) * beam.step)
    @mosaic.add(place, echo.map(it => it.strength * sonar.speckle(place)), weight)
    if echo is some(heard) and heard.thing is some(thing) and thing != last_heard {
      last_heard = thing
      sighting = Sighting { thing, pass: @passes_done }
      if not @sightings.has(sighting) { @sightings.push(sighting) }
    }
  }
}

pub fn Survey.take_changes(edit self) -> Patch? { @mosaic.take_changes() }
