// All that the player has done on one site. Everything on the page is worked out from this.
import json { Json }
import ./pass { Pass }
import ./seabed { Layout, Seabed, SiteNumber }

// No wreck allows more than this, with all that can be bought for it.
pub const most_meters = 1200
pub const most_dives = 5

// Towing is sold this many meters at a time.
pub const meters_sold = 200

pub table Extra | price: Size {
  towing        | 1000
  dive          | 2500
}

// An allowance is what the wreck came with, and what has been bought for it.
fn meters_allowed(is_original: Bool, bought: u8) -> Int {
  (if is_original { most_meters } else { 600 }) + Int(bought) * meters_sold
}

fn dives_allowed(is_original: Bool, bought: u8) -> Int {
  (if is_original { most_dives } else { 3 }) + Int(bought)
}

// Where the player put the ruler on one pass's picture, in centimeters from beneath the sonar.
pub data Reading { pass: Size, start: u16, tip: u16 } where start <= tip
pub Reading is Json

// `thing` is a place in the seabed's list of things. A contact has a reading for each pass that
// she has measured on. The first saves had just one, in `reading`, so that's where the saved form
// still has the last to be taken, and `earlier` has the rest, by pass. Only the three methods below
// know of that split.
pub type Contact {
  pub readonly thing: Size,
  reading: Reading? = none,
  earlier: Map<Size, Reading> = Map(),
}

pub Contact is Json

pub fn Contact.reading_on(self, pass: Size) -> Reading? {
  if @reading?.pass == pass { @reading } else { @earlier.get(pass) }
}

// The reading that she took last, whichever pass it's on.
pub fn Contact.last_reading(self) -> Reading? { @reading }

fn Contact.record(edit self, reading: Reading) {
  if replace(edit @reading, reading) is some(last) { @earlier[last.pass] = last }
  _ = @earlier.swap_remove(reading.pass)
}

// `passes_before` is how many passes had been towed when the diver went down.
pub data Dive { thing: Size, passes_before: Size }
pub Dive is Json

// A search that `is_original` is as they all were before wrecks differed: it's on the original
// layout, and comes with the whole allowance. The saved form has this one flag for both, so other
// modules ask for the layout or an allowance instead. It defaults to true because a logbook that
// was saved back then doesn't have it.
pub type Logbook {
  pub readonly site: SiteNumber,
  is_original: Bool = true,
  pub readonly passes: List<Pass> = [],
  pub readonly contacts: List<Contact> = [],
  pub readonly dives: List<Dive> = [],
  pub readonly is_closed: Bool = false,
  pub readonly tows_bought: u8 = 0,
  pub readonly dives_bought: u8 = 0,
}
  // A thing is one contact, however often it's seen or marked.
  // allow(slow-guard): A site has fewer than a hundred things.
  claim every later in 0..@contacts.size {
    every earlier in 0..later { @contacts[earlier].thing != @contacts[later].thing }
  }
  // Nothing is raised twice.
  // allow(slow-guard): There are only a few dives.
  claim every later in 0..@dives.size {
    every earlier in 0..later { @dives[earlier].thing != @dives[later].thing }
  }
  // Neither allowance is ever overspent.
  claim @dives.size <= dives_allowed(@is_original, @dives_bought) <= most_dives
  claim @passes.sum(pass => pass.meters())
    <= meters_allowed(@is_original, @tows_bought)
    <= most_meters
  // Whatever is done to a logbook, even by a method that's added later, nothing is struck out of it
  // and neither allowance grows unless it's bought.
  claim every method { carries_on(old self, self) }
  claim every method { keeps_readings(old self, self) }
  claim every method except [buy] {
    @meters_left() <= old @meters_left() and @dives_left() <= old @dives_left()
  }
  claim every method except [buy] {
    @tows_bought == old @tows_bought and @dives_bought == old @dives_bought
  }
  // The chart gives the answers away, so there's no towing, diving or buying after it.
  claim every method {
    if old @is_closed {
      @is_closed and @passes == old @passes and @dives == old @dives and @spent() == old @spent()
    }
  }

pub Logbook is Json

// Every pass, dive and contact is still in its place, which is how the page numbers them.
spec fn carries_on(before: Logbook, after: Logbook) -> Bool {
  after.site == before.site
    and after.is_original == before.is_original
    and after.passes.starts_with(before.passes)
    and after.dives.starts_with(before.dives)
    and every at, contact in before.contacts { after.contacts.get(at)?.thing == contact.thing }
}

// A ruler that has been laid on a close-up may be moved, but is never taken off it.
spec fn keeps_readings(before: Logbook, after: Logbook) -> Bool {
  every at, was in before.contacts {
    every pass: Size {
      was.reading_on(pass) is none or after.contacts.get(at)?.reading_on(pass) is not none
    }
  }
}

// Of the searches that begin today, only wreck 1's is original.
pub fn Logbook.new(site: SiteNumber) -> Logbook {
  claim result.site == site and result.contacts.is_empty() and not result.is_closed
  claim result.layout() == (if site == 1 { :original } else { :varied })
  claim result.meters_left() == (if site == 1 { 1200 } else { 600 })
  claim result.dives_left() == (if site == 1 { 5 } else { 3 })
  claim result.dives.is_empty() and result.spent() == 0

  Logbook { site, is_original: site == 1 }
}

pub fn Logbook.layout(self) -> Layout {
  if @is_original { :original } else { :varied }
}

pub fn Logbook.seabed(self) -> Seabed { seabed.lay_out(@site, @layout()) }

pub fn Logbook.tow_allowance(self) -> Int { meters_allowed(@is_original, @tows_bought) }

pub fn Logbook.dive_allowance(self) -> Int { dives_allowed(@is_original, @dives_bought) }

pub fn Logbook.spent(self) -> Int {
  Int(@tows_bought) * Extra.towing.price + Int(@dives_bought) * Extra.dive.price
}

pub fn Logbook.has_room_for(self, extra: Extra) -> Bool {
  match extra {
    :towing => @tow_allowance() + meters_sold <= most_meters
    :dive => @dive_allowance() < most_dives
  }
}

pub fn Logbook.meters_left(self) -> Int { @tow_allowance() - @passes.sum(pass => pass.meters()) }

pub fn Logbook.dives_left(self) -> Int { @dive_allowance() - @dives.size }

pub fn Logbook.has_contact(self, thing: Size) -> Bool { @contacts.any(it => it.thing == thing) }

pub fn Logbook.has_dived_on(self, thing: Size) -> Bool { @dives.any(it => it.thing == thing) }

// Returns false if the pass is refused.
pub fn Logbook.tow(edit self, pass: Pass) -> Bool {
  claim result == (not old @is_closed and pass.meters() <= old @meters_left())
  claim if result { @passes == old @passes + [pass] } else { identical(self, old self) }
  claim @contacts == old @contacts and @dives == old @dives and @is_closed == old @is_closed

  if @is_closed or pass.meters() > @meters_left() { return false }
  @passes.push(pass)
  true
}

// Makes a thing a contact, unless it's one already.
pub fn Logbook.mark(edit self, thing: Size) {
  claim @is_closed or @has_contact(thing)
  claim if old @is_closed or old @has_contact(thing) {
    identical(self, old self)
  } else {
    @contacts == old @contacts + [Contact { thing }]
  }

  claim @passes == old @passes and @dives == old @dives and @is_closed == old @is_closed

  if not @is_closed and not @has_contact(thing) { @contacts.push(Contact { thing }) }
}

// Keeps a reading on this thing's contact, in place of any that was taken on the same pass.
pub fn Logbook.measure(edit self, thing: Size, reading: Reading) {
  claim @contacts.size == old @contacts.size
  claim every at, was in old @contacts {
    if was.thing == thing { @contacts[at].last_reading() == reading } else { @contacts[at] == was }
  }

  claim every at, was in old @contacts {
    every pass: Size {
      is_measured = was.thing == thing and pass == reading.pass
      @contacts[at].reading_on(pass)
        == if is_measured { some(reading) } else { was.reading_on(pass) }
    }
  }

  claim @passes == old @passes and @dives == old @dives and @is_closed == old @is_closed

  index = @contacts.find_where(it => it.thing == thing) else return
  @contacts[index].record(reading)
}

// Returns false if the dive is refused, and then it costs nothing.
pub fn Logbook.dive(edit self, thing: Size) -> Bool {
  spec is_new = old @has_contact(thing) and not old @has_dived_on(thing)
  claim result == (is_new and old @dives_left() > 0 and not old @is_closed)
  claim if result {
    @dives == old @dives + [Dive { thing, passes_before: @passes.size }]
  } else {
    identical(self, old self)
  }

  claim @passes == old @passes and @contacts == old @contacts and @is_closed == old @is_closed

  if @is_closed or @dives_left() == 0 { return false }
  if not @has_contact(thing) or @has_dived_on(thing) { return false }
  @dives.push(Dive { thing, passes_before: @passes.size })
  true
}

// Adds to an allowance. It's the voyage that knows whether she can pay.
pub fn Logbook.buy(edit self, extra: Extra) {
  require not @is_closed and @has_room_for(extra)
  claim @meters_left() == old @meters_left() + (if extra == :towing { 200 } else { 0 })
  claim @dives_left() == old @dives_left() + (if extra == :dive { 1 } else { 0 })
  claim @spent() == old @spent() + extra.price
  claim @passes == old @passes and @contacts == old @contacts and @dives == old @dives
  claim not @is_closed

  match extra {
    :towing => @tows_bought += 1
    :dive => @dives_bought += 1
  }
}

pub fn Logbook.close(edit self) {
  claim @is_closed
  claim @passes == old @passes and @contacts == old @contacts and @dives == old @dives

  @is_closed = true
}

// All that the wreck's chart and its accounts need, without the contacts and their readings.
pub fn Logbook.filed(self) -> Logbook { Logbook { ..self, contacts: [] } }
