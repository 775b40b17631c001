// The voyage that's under way, and the moves that the player makes in it.
import ./finds
import ./logbook { Extra, Reading }
import ./pass { Pass, Tow }
import ./saving
import ./search
import ./seabed { SiteNumber }
import ./voyage { Refusal, Voyage }

pub live log = saving.known.log
pub live purse = saving.known.purse
pub live atlas = saving.known.atlas()
pub live site = @log.site
pub live next_site = saving.known.next_site()
pub live layout = @log.layout()

// This doesn't call `Logbook.seabed`, so that the seabed isn't laid out again after each move.
pub live bottom = seabed.lay_out(@site, @layout)
pub live manifest = @bottom.manifest
pub live raised = finds.raised(@log, @bottom)
pub live haul = finds.haul(@log, @bottom)

// This tab may be behind another, so each move names the wreck that it's meant for. That's the one
// on show, except for a move that she began before a wait, whose caller says where that was.
fn make_move<R: Owned>(meant_for: SiteNumber, move: pure fn(edit Voyage) -> R) -> R? {
  saving.change(saved => voyage.make_move(edit saved, meant_for, move))
}

pub fn tow(line: Pass) { _ = make_move(@site, it => it.tow(line)) }

// The line is chosen from what's saved, since another tab may have towed one.
pub fn tow_search_line(height: Tow) {
  _ = make_move(@site, it => {
    line = search.next_line(it.log.passes, height, it.log.meters_left()) else return
    it.tow(line)
  })
}

pub fn mark(thing: Size) { _ = make_move(@site, it => it.mark(thing)) }

pub fn measure(thing: Size, reading: Reading) {
  _ = make_move(@site, it => it.measure(thing, reading))
}

// Returns false if the dive is refused.
pub fn dive(begun_on: SiteNumber, thing: Size) -> Bool {
  make_move(begun_on, it => it.dive(thing)) else false
}

pub fn refusal(extra: Extra) -> Refusal? { saving.known.refusal(extra) }

// Returns the reason if the purchase is refused.
pub fn buy(extra: Extra) -> Refusal? {
  make_move(@site, it => it.buy(extra)) else some(Refusal.search_over)
}

pub fn close(begun_on: SiteNumber) { _ = make_move(begun_on, it => it.close()) }

pub fn sail_on() { _ = make_move(@site, it => it.sail_on()) }

pub type Trip = made | charted | behind

// This alone is stricter than `make_move`. She chose the number by the whole voyage that she saw,
// so the trip is off if any of that has changed, even if it has started again and come to this
// wreck.
pub fn sail_to(number: SiteNumber) -> Trip {
  seen = saving.known
  saving.change(saved => {
    if saved != seen { :behind } else if saved.sail_to(number) { :made } else { :charted }
  })
}
