// The expedition that's under way. Its logbook is kept in the browser, and shared by every tab.
import json { Json }
import storage
import ./finds
import ./logbook { Logbook, Reading }
import ./pass { Pass, Waypoint }
import ./seabed { SiteNumber, site_count }

// The boat tows one pass as it arrives, so there's something to read from the start.
const arrival = Pass { from: Waypoint { x: 15, y: 115 }, to: Waypoint { x: 135, y: 25 }, tow: :low }

live saved = storage.slot("logbook", arrive_at(1))

// A logbook that can't be read stays until the first change is saved, and its notice stays until
// it's dismissed. Either may come first, so this has the one that's happened without the other.
type Restart = neither | replaced | dismissed
Restart is Json

live restart = storage.slot("restart", Restart.neither)

pub live shows_restart = match @restart.value {
  :neither => @saved.is_unreadable
  :replaced => true
  :dismissed => false
}

pub live log = @saved.value
pub live site = @log.site
pub live is_original = @log.is_original
pub live bottom = seabed.lay_out(@site, @is_original)
pub live manifest = @bottom.manifest
pub live raised = finds.raised(@log, @bottom)
pub live haul = finds.haul(@log, @bottom)

fn arrive_at(number: SiteNumber) -> Logbook {
  var book = Logbook(number)
  _ = book.tow(arrival)
  book
}

// The slot copies text that it can't read to "logbook.unread" before it saves over it. This tab may
// not have heard of that text yet.
fn save<R: Owned>(change: pure fn(edit Logbook) -> R) -> R {
  @saved.read_again()
  was_unreadable = @saved.is_unreadable
  outcome = @saved.change(change)
  if was_unreadable and not @saved.is_unreadable {
    @restart.set(if @restart.value == :dismissed { :neither } else { :replaced })
  }

  outcome
}

pub fn dismiss_restart() {
  @saved.read_again()
  @restart.set(if @saved.is_unreadable { :dismissed } else { :neither })
}

// Another tab may have moved on to the next site, where a thing's number means something else. So
// each change names the site that it was meant for, and does nothing on any other.
fn change_on(number: SiteNumber, change: fn(edit Logbook)) {
  save(book => if book.site == number { change(edit book) })
}

pub fn tow(line: Pass) {
  change_on(@site, (edit book) => { _ = book.tow(line) })
}

pub fn mark(thing: Size) { change_on(@site, (edit book) => book.mark(thing)) }

pub fn measure(thing: Size, reading: Reading) {
  change_on(@site, (edit book) => book.measure(thing, reading))
}

// Returns false if the dive is refused.
pub fn dive(number: SiteNumber, thing: Size) -> Bool {
  save(book => book.site == number and book.dive(thing))
}

pub fn close(number: SiteNumber) { change_on(number, (edit book) => book.close()) }

pub fn sail_on() {
  change_on(@site, (edit book) => if book.is_closed {
    book = arrive_at(book.site % site_count + 1)
  })
}
