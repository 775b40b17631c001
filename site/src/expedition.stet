// The voyage that's under way. It's kept in the browser, and shared by every tab.
import json { Json }
import storage
import ./finds
import ./logbook { Extra, Reading }
import ./pass { Pass, Tow }
import ./search
import ./seabed { SiteNumber }
import ./voyage { Refusal, Voyage }

live saved = storage.slot("logbook", Voyage(), from_text: Voyage.read)

// A voyage that can't be read stays until the first change is saved, and its notice stays until
// it's dismissed. Either may come first, so this has the one that's happened without the other.
type Restart = neither | replaced | dismissed
Restart is Json

live restart = storage.slot("restart", Restart.neither)

pub live shows_restart = match @restart.value {
  :neither => @saved.is_unreadable
  :replaced => true
  :dismissed => false
}

pub live log = @saved.value.log
pub live purse = @saved.value.purse
pub live atlas = @saved.value.atlas()
pub live site = @log.site
pub live next_site = @saved.value.next_site()
pub live is_original = @log.is_original
pub live bottom = seabed.lay_out(@site, @is_original)
pub live manifest = @bottom.manifest
pub live raised = finds.raised(@log, @bottom)
pub live haul = finds.haul(@log, @bottom)

// The slot copies text that it can't read to "logbook.unread" before it saves over it. This tab may
// not have heard of that text yet.
fn save<R: Owned>(change: pure fn(edit Voyage) -> R) -> R {
  @saved.read_again()
  was_unreadable = @saved.is_unreadable
  outcome = @saved.change(change)
  if was_unreadable and not @saved.is_unreadable {
    @restart.set(if @restart.value == :dismissed { :neither } else { :replaced })
  }

  outcome
}

pub fn dismiss_restart() {
  @saved.read_again()
  @restart.set(if @saved.is_unreadable { :dismissed } else { :neither })
}

// Another tab may have moved on to the next site, where a thing's number means something else. So
// each change names the site that it was meant for, and does nothing on any other.
fn change_on(number: SiteNumber, change: fn(edit Voyage)) {
  save(trip => if trip.log.site == number { change(edit trip) })
}

pub fn tow(line: Pass) { change_on(@site, (edit trip) => trip.tow(line)) }

// The line is chosen from what's saved, since another tab may have towed one.
pub fn tow_search_line(height: Tow) {
  change_on(@site, (edit trip) => {
    line = search.next_line(trip.log.passes, height, trip.log.meters_left()) else return
    trip.tow(line)
  })
}

pub fn mark(thing: Size) { change_on(@site, (edit trip) => trip.mark(thing)) }

pub fn measure(thing: Size, reading: Reading) {
  change_on(@site, (edit trip) => trip.measure(thing, reading))
}

// Returns false if the dive is refused.
pub fn dive(number: SiteNumber, thing: Size) -> Bool {
  save(trip => trip.log.site == number and trip.dive(thing))
}

pub fn refusal(extra: Extra) -> Refusal? { @saved.value.refusal(@site, extra) }

// Returns the reason if the purchase is refused.
pub fn buy(extra: Extra) -> Refusal? {
  number = @site
  save(trip => trip.buy(number, extra))
}

pub fn close(number: SiteNumber) { change_on(number, (edit trip) => trip.close()) }

pub fn sail_on() { change_on(@site, (edit trip) => trip.sail_on()) }

pub type Trip = made | charted | behind

// A voyage can start again, so a wreck's number doesn't tell whether this tab is behind.
pub fn sail_to(number: SiteNumber) -> Trip {
  seen = @saved.value
  save(trip => if trip != seen { :behind } else if trip.sail_to(number) { :made } else { :charted })
}
