// The voyage that's under way, and the moves that the player makes in it.
import ./finds
import ./logbook { Extra, Reading }
import ./pass { Pass, Tow }
import ./saving
import ./search
import ./seabed { SiteNumber }
import ./voyage { Refusal, Voyage }

pub live log = saving.known.log
pub live purse = saving.known.purse
pub live atlas = saving.known.atlas()
pub live site = @log.site
pub live next_site = saving.known.next_site()
pub live is_original = @log.is_original
pub live bottom = seabed.lay_out(@site, @is_original)
pub live manifest = @bottom.manifest
pub live raised = finds.raised(@log, @bottom)
pub live haul = finds.haul(@log, @bottom)

// Another tab may have moved on to the next site, where a thing's number means something else. So
// each change names the site that it was meant for, and does nothing on any other.
fn change_on(number: SiteNumber, change: fn(edit Voyage)) {
  saving.change(trip => if trip.log.site == number { change(edit trip) })
}

pub fn tow(line: Pass) { change_on(@site, (edit trip) => trip.tow(line)) }

// The line is chosen from what's saved, since another tab may have towed one.
pub fn tow_search_line(height: Tow) {
  change_on(@site, (edit trip) => {
    line = search.next_line(trip.log.passes, height, trip.log.meters_left()) else return
    trip.tow(line)
  })
}

pub fn mark(thing: Size) { change_on(@site, (edit trip) => trip.mark(thing)) }

pub fn measure(thing: Size, reading: Reading) {
  change_on(@site, (edit trip) => trip.measure(thing, reading))
}

// Returns false if the dive is refused.
pub fn dive(number: SiteNumber, thing: Size) -> Bool {
  saving.change(trip => trip.log.site == number and trip.dive(thing))
}

pub fn refusal(extra: Extra) -> Refusal? { saving.known.refusal(@site, extra) }

// Returns the reason if the purchase is refused.
pub fn buy(extra: Extra) -> Refusal? {
  number = @site
  saving.change(trip => trip.buy(number, extra))
}

pub fn close(number: SiteNumber) { change_on(number, (edit trip) => trip.close()) }

pub fn sail_on() { change_on(@site, (edit trip) => trip.sail_on()) }

pub type Trip = made | charted | behind

// A voyage can start again, so a wreck's number doesn't tell whether this tab is behind.
pub fn sail_to(number: SiteNumber) -> Trip {
  seen = saving.known
  saving.change(trip => if trip != seen {
    :behind
  } else if trip.sail_to(number) {
    :made
  } else {
    :charted
  })
}
