// A voyage from wreck to wreck. It's saved as one value, so that a find and its payment, or a
// purchase and its price, are never saved apart.
import json { Json }
import ./finds
import ./logbook { Extra, Logbook, Reading }
import ./pass { Pass, Waypoint }
import ./seabed { SiteNumber, site_count }

// The boat tows one pass as it arrives, so there's something to read from the start.
const arrival = Pass { from: Waypoint { x: 15, y: 115 }, to: Waypoint { x: 135, y: 25 }, tow: :low }

pub const atlas_size = 50

// `log` is that of the wreck that she's on. `left_behind` has the last of those before it, newest
// first. Of the wrecks before those, only the numbers are kept, in `long_ago`.
pub type Voyage {
  pub readonly log: Logbook,
  pub readonly purse: Size,
  left_behind: List<Logbook> = [],
  long_ago: Set<SiteNumber> = Set(),
}
  claim @left_behind.size <= atlas_size
  // allow(slow-guard): There are at most 50.
  claim every past in @left_behind { past.is_closed and past.site != @log.site }
  claim not @long_ago.has(@log.site)
  // No wreck has two charts.
  // allow(slow-guard): There are at most 50.
  claim every later in 0..@left_behind.size {
    every earlier in 0..later { @left_behind[earlier].site != @left_behind[later].site }
  }
  // The purse changes by just what's raised, less what's bought.
  claim every method except [sail_on, sail_to] {
    if @log.seabed() returns bottom {
      @purse - finds.profit(@log, bottom) == old @purse - finds.profit(old @log, bottom)
    }
  }
  // Until she sails on, she stays on the same seabed, and no dive is forgotten so as to be made
  // again.
  claim every method except [sail_on, sail_to] {
    @log.site == old @log.site
      and @log.layout() == (old @log).layout()
      and @log.dives.starts_with((old @log).dives)
  }
  // Nothing that's done on one wreck touches the record of another.
  claim every method except [sail_on, sail_to] { identical(@left_behind, old @left_behind) }
  // A wreck is charted from when its chart is drawn, for good, and no other wreck is.
  claim every method {
    every site: SiteNumber {
      @has_charted(site) == ((old self).has_charted(site) or (@log.is_closed and site == @log.site))
    }
  }
  // She leaves only a wreck that she has charted, and only for one that she hasn't. So no wreck is
  // searched twice, however long the voyage is.
  claim every method {
    @log.site == old @log.site or ((old @log).is_closed and not (old self).has_charted(@log.site))
  }

pub Voyage is Json

fn profit(log: Logbook) -> Int { finds.profit(log, log.seabed()) }

pub fn Voyage.new() -> Voyage {
  claim result.purse == 0 and profit(result.log) == 0 and result.log.site == 1
  claim every site: SiteNumber { not result.has_charted(site) }

  Voyage { log: arrive_at(1), purse: 0 }
}

// Before there were voyages, a logbook was saved by itself. Its haul starts the purse.
pub fn Voyage.read(text: Str) -> Voyage? {
  json.try_decode<Voyage>(text) else resume(try json.try_decode<Logbook>(text))
}

fn resume(take log: Logbook) -> Voyage? {
  claim if result is some(begun) {
    begun.purse == profit(begun.log) and identical(begun.log, old log)
  }

  purse = try Size.of(profit(log))
  Voyage { log, purse }
}

fn arrive_at(site: SiteNumber) -> Logbook {
  var log = Logbook(site)
  _ = log.tow(arrival)
  log
}

// The wrecks whose charts have been drawn, newest first.
pub fn Voyage.atlas(self) -> List<Logbook> {
  claim result.size == min(@left_behind.size + (if @log.is_closed { 1 } else { 0 }), 50)
  claim if @log.is_closed { identical(result[0], @log.filed()) }
  claim every index, past in @left_behind {
    place = index + (if @log.is_closed { 1 } else { 0 })
    place >= 50 or identical(result[place], past)
  }

  // It never gives away the wreck that she's still searching.
  claim every charted in result {
    charted.is_closed and (@log.is_closed or charted.site != @log.site)
  }

  var charts = copy @left_behind
  if @log.is_closed { charts.insert(0, @log.filed()) }
  charts.truncate(atlas_size)
  charts
}

// The voyage that one move leaves, and that move's outcome. Only the claim below calls this.
fn after<R: Owned>(before: Voyage, move: pure fn(edit Voyage) -> R) -> (Voyage, R) {
  var moved = before
  outcome = move(edit moved)
  (moved, outcome)
}

// Makes a move if she's on the wreck that it's meant for, and gives its outcome. On any other wreck
// a thing's number means something else, so there it changes nothing.
pub fn make_move<R: Owned>(
  edit voyage: Voyage,
  meant_for: SiteNumber,
  move: pure fn(edit Voyage) -> R,
) -> R? {
  claim (result is not none) == (old voyage.log.site == meant_for)
  claim if result is none { identical(voyage, old voyage) }
  claim if after(old voyage, move) returns expected {
    if result is some(outcome) { identical((voyage, outcome), expected) }
  }

  if voyage.log.site == meant_for { some(move(edit voyage)) } else { none }
}

pub fn Voyage.tow(edit self, pass: Pass) { _ = @log.tow(pass) }

pub fn Voyage.mark(edit self, thing: Size) { @log.mark(thing) }

pub fn Voyage.measure(edit self, thing: Size, reading: Reading) { @log.measure(thing, reading) }

pub fn Voyage.close(edit self) { @log.close() }

// Returns false if the dive is refused.
pub fn Voyage.dive(edit self, thing: Size) -> Bool {
  // A thing that has had a dive is never paid for again, and no dive takes from the purse.
  claim if (old @log).has_dived_on(thing) { not result }
  claim if result { @purse >= old @purse } else { identical(self, old self) }

  if not @log.dive(thing) { return false }
  if @log.seabed().things.get(thing) is some(found) { @purse += finds.worth(found.shape) }
  true
}

pub type Refusal = search_over | at_limit | too_poor

// Why something can't be bought, or none if it can.
pub fn Voyage.refusal(self, extra: Extra) -> Refusal? {
  if @log.is_closed { return :search_over }
  if not @log.has_room_for(extra) { return :at_limit }
  if @purse < extra.price { :too_poor } else { none }
}

// Returns the reason if the purchase is refused.
pub fn Voyage.buy(edit self, extra: Extra) -> Refusal? {
  spec was = old @log
  spec meters = if extra == :towing { 200 } else { 0 }
  spec dives = if extra == :dive { 1 } else { 0 }
  spec price = if extra == :towing { 1000 } else { 2500 }
  claim (result is none)
    == (not was.is_closed
      and was.tow_allowance() + meters <= 1200
      and was.dive_allowance() + dives <= 5
      and old @purse >= price)

  claim if result is none {
    @purse == old @purse - price
      and @log.meters_left() == was.meters_left() + meters
      and @log.dives_left() == was.dives_left() + dives
  } else {
    identical(self, old self)
  }

  if @refusal(extra) is some(reason) { return reason }
  @log.buy(extra)
  @purse -= extra.price
  none
}

fn Voyage.has_charted(self, site: SiteNumber) -> Bool {
  claim if site == @log.site { result == @log.is_closed }
  claim if @atlas().any(it => it.site == site) { result }

  if site == @log.site { return @log.is_closed }
  @long_ago.has(site) or @left_behind.any(it => it.site == site)
}

// She has just come to a wreck, which is as every player finds it.
spec fn is_fresh(log: Logbook, site: SiteNumber) -> Bool {
  log.site == site
    and log.layout() == (if site == 1 { :original } else { :varied })
    and not log.is_closed
    and log.contacts.is_empty()
    and log.dives.is_empty()
    and profit(log) == 0
    and log.tow_allowance() == (if site == 1 { 1200 } else { 600 })
    and log.dive_allowance() == (if site == 1 { 5 } else { 3 })
}

// Returns false if the trip is refused. She can't go back to a wreck that she has charted, since
// its chart has given the answers away, and its gold would be raised twice.
pub fn Voyage.sail_to(edit self, site: SiteNumber) -> Bool {
  claim result == ((old @log).is_closed and not (old self).has_charted(site))
  claim if result { is_fresh(@log, site) } else { identical(self, old self) }
  claim if result { identical(@log, arrive_at(site)) }

  // The trip is free, and nothing that's unused is refunded or carried on.
  claim @purse == old @purse
  claim identical(@atlas(), (old self).atlas())

  if not @log.is_closed or @has_charted(site) { return false }
  (charts, next) = (@atlas(), arrive_at(site))
  if @left_behind.size == atlas_size { @long_ago.add(@left_behind[atlas_size - 1].site) }
  (@left_behind, @log) = (charts, next)
  true
}

// How far up the numbers it is from one wreck to another. Wreck 1 follows the last.
spec fn steps_up(from: SiteNumber, to: SiteNumber) -> Int {
  if to > from { to - from } else { to - from + 9999 }
}

// The first wreck up the numbers that she hasn't charted, or none if she has charted them all.
pub fn Voyage.next_site(self) -> SiteNumber? {
  claim if result is some(next) { not @has_charted(next) }
  claim every passed: SiteNumber {
    @has_charted(passed)
      or (result is some(next) and steps_up(@log.site, passed) >= steps_up(@log.site, next))
  }

  for steps in 1..=site_count {
    site: SiteNumber = (@log.site + steps - 1) % site_count + 1
    if not @has_charted(site) { return site }
  }

  none
}

// This does nothing until the chart has been drawn, or once every wreck's has.
pub fn Voyage.sail_on(edit self) {
  claim @purse == old @purse
  claim identical(@atlas(), (old self).atlas())
  claim if (old @log).is_closed and (old self).next_site() is some(next) {
    is_fresh(@log, next) and identical(@log, arrive_at(@log.site))
  } else {
    identical(self, old self)
  }

  if @next_site() is some(site) { _ = @sail_to(site) }
}
