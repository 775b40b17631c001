import ./helpers { line, seabed_with }
import ./plane { direction, point }
import ./seabed { SiteNumber }

fn heard(things: [Size], pass: Size = 0) -> List<Sighting> {
  things.map(thing => Sighting { thing, pass })
}

// A jar's radius is 0.6 m, so with a slack of 2 m it can be picked from 2.6 m.
test "pointing picks the nearer of two heard things, and nothing that's beyond the slack" {
  seabed = seabed_with([(:cargo(:jar), 100.0, 80.0), (:cargo(:jar), 103.0, 80.0)])
  picks = [97.3, 97.5, 101.4, 101.6].map(x => pick(seabed, heard([0, 1]), point(x, 80.0), 2.0))
  expect picks == [none, 0, 0, 1]
  expect pick(seabed, heard([0]), point(102.5, 80.0), 2.0) == 0
  expect pick(seabed, heard([]), point(100.0, 80.0), 2.0) is none
}

test "a place picks the same thing after another pass, even midway between two" {
  seabed = seabed_with([(:cargo(:jar), 100.0, 80.0), (:cargo(:jar), 103.0, 80.0)])
  expect pick(seabed, heard([0, 1]), point(101.5, 80.0), 2.0) == 0
  expect pick(seabed, heard([0, 1]) + heard([1, 0], pass: 1), point(101.5, 80.0), 2.0) == 0
}

test "on a real site, pointing at any part of a piece of cargo picks that piece" (
  site: SiteNumber,
  angle: u8,
  slack: u8,
) {
  seabed = Seabed(site)
  everything = List.filled_by(seabed.things.size, thing => Sighting { thing, pass: 0 })
  for id, thing in seabed.things {
    :cargo(cargo) = thing.shape else continue
    rim = thing.at + direction(F64(angle)) * (cargo.length / 2.0)
    for place in [thing.at, rim] { expect pick(seabed, everything, place, F64(slack)) == id }
  }
}

test "the next echo goes through all the cargo and small rocks, once each" (site: SiteNumber) {
  seabed = Seabed(site)
  everything = List.filled_by(seabed.things.size, thing => Sighting { thing, pass: 0 })
  var log = Logbook(site)
  while next_echo(log, seabed, everything, point(0.0, 0.0)) is some(thing) {
    expect not log.has_contact(thing)
    log.mark(thing)
  }

  for id, thing in seabed.things {
    expect log.has_contact(id) == (thing.shape is :cargo(_) | :block(_) | :boulder(_))
  }
}

// The crate's shadow ends on the chest's face, 22.5 m out.
test "a reading is judged by the seabed as its own pass found it" {
  seabed = seabed_with([(:cargo(:crate), 100.0, 80.0), (:cargo(:gold), 100.0, 85.0)])
  var log = Logbook(1)
  for thing in [0, 1] { log.mark(thing) }
  track = line(80.0, 62.0, 120.0, 62.0)
  expect log.tow(track) and log.dive(1) and log.tow(track)

  (pass, is_chest_there) = each((0, true), (1, false))
  log.measure(0, logbook.Reading { pass, start: 1850, tip: 2250 })
  expect estimate(log.contacts[0], log, seabed)?.may_be_taller == is_chest_there
}
