// Brings together what's known of each contact, from every pass that has seen it.
import ./finds
import ./heights { Height }
import ./logbook { Contact, Logbook }
import ./look { Look }
import ./plane { Point }
import ./ruler { Estimate }
import ./seabed { Seabed }
import ./shapes { Shape }
import ./survey { Sighting }

// `looks` has a close-up for each pass that has seen it, by the pass's place in the logbook. What
// the thing really is stays out of `found` until there's been a dive on it.
pub data Entry {
  key number: Int,
  contact: Contact,
  at: Point,
  looks: Map<Size, Look>,
  found: Shape?,
}

// Contacts are numbered in the order that they were marked.
pub fn entries(log: Logbook, seabed: Seabed, sightings: [Sighting]) -> List<Entry> {
  // Each contact that's on the seabed is listed just once, however many passes have seen it.
  claim result.map(it => it.contact.thing)
    == log.contacts.map(it => it.thing).filter(id => id < seabed.things.size)

  // It has its own number and reading, and only a dive gives away what it is.
  claim every entry in result {
    log.contacts.get(entry.number - 1) == entry.contact
      and (entry.found is not none) == log.has_dived_on(entry.contact.thing)
  }

  // It's shown where its thing lies, and a dive names that thing and no other.
  claim every entry in result {
    seabed.things.get(entry.contact.thing) is some(thing)
      and identical(entry.at, thing.at)
      and if entry.found is some(shape) { identical(shape, thing.shape) }
  }

  var all = List<Entry>()
  for index, contact in log.contacts {
    // A saved logbook may have been edited by hand.
    thing = seabed.things.get(contact.thing) else continue
    var looks = Map<Size, Look>()
    for sighting in sightings {
      if sighting.thing == contact.thing and log.passes.get(sighting.pass) is some(pass) {
        looks[sighting.pass] = Look(seabed, pass, contact.thing)
      }
    }

    all.push(Entry {
      number: index + 1,
      contact,
      at: thing.at,
      looks,
      found: if log.has_dived_on(contact.thing) { thing.shape } else { none },
    })
  }

  all
}

spec fn heights_before(end: Size, contact: Contact, log: Logbook, seabed: Seabed) -> [Height] {
  range_list(0, end).filter_map(pass => height_on(pass, contact, log, seabed))
}

// The best height that a contact's readings give.
pub fn estimate(contact: Contact, log: Logbook, seabed: Seabed) -> Estimate? {
  // It goes by the order of the passes, and not by the order in which they were measured.
  claim result == heights.best(heights_before(log.passes.size, contact, log, seabed))

  // It's what one of the contact's own close-ups gives, and is none only if none gives a height.
  claim (result is none)
    == every pass in 0..log.passes.size { height_on(pass, contact, log, seabed) is none }
  claim result is none
    or any pass in 0..log.passes.size { height_on(pass, contact, log, seabed)?.estimate == result }

  var given = List<Height>()
  for pass in 0..log.passes.size {
    invariant given == heights_before(pass, contact, log, seabed)
    invariant given.is_empty()
      == every at in 0..pass { height_on(at, contact, log, seabed) is none }

    if height_on(pass, contact, log, seabed) is some(height) { given.push(height) }
  }

  heights.best(given)
}

// The height that a contact's reading on one pass gives, if it has one that counts.
fn height_on(pass: Size, contact: Contact, log: Logbook, seabed: Seabed) -> Height? {
  reading = try contact.reading_on(pass)
  line = try log.passes.get(pass)
  if contact.thing >= seabed.things.size { return none }
  bottom = finds.seabed_during(pass, log, seabed)
  Height {
    tow: line.tow,
    estimate: try Look(seabed, line, contact.thing).estimate(reading, bottom),
  }
}

// The same rulers give the same height, whichever of them was laid last.
pub proof fn order_of_measuring_is_ignored(
  one: Contact,
  other: Contact,
  log: Logbook,
  seabed: Seabed,
) {
  require one.thing == other.thing
  require every pass: Size { one.reading_on(pass) == other.reading_on(pass) }
  claim if estimate(one, log, seabed) returns first {
    if estimate(other, log, seabed) returns second { first == second }
  }

  prove every pass: Size {
    identical(height_on(pass, one, log, seabed), height_on(pass, other, log, seabed))
  }

  prove identical(
    heights_before(log.passes.size, one, log, seabed),
    heights_before(log.passes.size, other, log, seabed),
  )
}

// How far a place is from the middle of a thing.
spec fn distance_to(seabed: Seabed, id: Size, place: Point) -> F64 {
  if id < seabed.things.size { (seabed.things[id].at - place).length() } else { F64.infinity() }
}

spec fn is_under(seabed: Seabed, id: Size, place: Point, slack: F64) -> Bool {
  distance = distance_to(seabed, id, place)
  distance < F64.infinity() and distance <= seabed.things[id].shape.radius() + slack
}

// The thing that's meant by pointing at a place, give or take `slack` meters.
pub fn pick(seabed: Seabed, sightings: [Sighting], place: Point, slack: F64) -> Size? {
  // Pointing never gives away a thing that the sonar hasn't heard.
  claim if result is some(picked) { sightings.any(it => it.thing == picked) }

  // It picks the nearest of the heard things that are under the pointer, if there are any.
  claim if result is some(picked) { is_under(seabed, picked, place, slack) }
  claim every heard in sightings {
    if is_under(seabed, heard.thing, place, slack) {
      result is some(picked)
        and distance_to(seabed, picked, place) <= distance_to(seabed, heard.thing, place)
    }
  }

  var nearest: Size? = none, least = F64.infinity()
  for at, sighting in sightings {
    invariant least
      == if nearest is some(id) { distance_to(seabed, id, place) } else { F64.infinity() }
    invariant every heard in sightings[..at] {
      if is_under(seabed, heard.thing, place, slack) {
        least <= distance_to(seabed, heard.thing, place)
      }
    }

    thing = seabed.things.get(sighting.thing) else continue
    distance = (thing.at - place).length()
    if distance <= thing.shape.radius() + slack and distance < least {
      (nearest, least) = (sighting.thing, distance)
    }
  }

  nearest
}

const any_distance = F64.infinity()

spec fn could_be_marked(log: Logbook, seabed: Seabed, id: Size) -> Bool {
  id < seabed.things.size and seabed.things[id].shape.is_small() and not log.has_contact(id)
}

// The echo nearest to a place that could be a contact, and isn't one yet.
pub fn next_echo(log: Logbook, seabed: Seabed, sightings: [Sighting], place: Point) -> Size? {
  claim if result is some(next) {
    sightings.any(it => it.thing == next) and could_be_marked(log, seabed, next)
  }

  // Someone who has no pointer can still reach every echo.
  claim every heard in sightings {
    if could_be_marked(log, seabed, heard.thing)
        and is_under(seabed, heard.thing, place, any_distance) {
      result is some(next)
        and distance_to(seabed, next, place) <= distance_to(seabed, heard.thing, place)
    }
  }

  unmarked = sightings.filter(it => {
    not log.has_contact(it.thing) and seabed.things.get(it.thing)?.shape.is_small() == true
  })

  pick(seabed, unmarked, place, any_distance)
}
