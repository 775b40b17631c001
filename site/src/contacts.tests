import ./helpers { line, seabed_of, seabed_with }
import ./logbook { Reading }
import ./pass { Tow }
import ./plane { direction, point }
import ./seabed { SiteNumber }

fn heard(things: [Size], pass: Size = 0) -> List<Sighting> {
  things.map(thing => Sighting { thing, pass })
}

// A jar's radius is 0.6 m, so with a slack of 2 m it can be picked from 2.6 m.
test "pointing picks the nearer of two heard things, and nothing that's beyond the slack" {
  seabed = seabed_with([(:cargo(:jar), 100.0, 80.0), (:cargo(:jar), 103.0, 80.0)])
  picks = [97.3, 97.5, 101.4, 101.6].map(x => pick(seabed, heard([0, 1]), point(x, 80.0), 2.0))
  expect picks == [none, 0, 0, 1]
  expect pick(seabed, heard([0]), point(102.5, 80.0), 2.0) == 0
  expect pick(seabed, heard([]), point(100.0, 80.0), 2.0) is none
}

test "a place picks the same thing after another pass, even midway between two" {
  seabed = seabed_with([(:cargo(:jar), 100.0, 80.0), (:cargo(:jar), 103.0, 80.0)])
  expect pick(seabed, heard([0, 1]), point(101.5, 80.0), 2.0) == 0
  expect pick(seabed, heard([0, 1]) + heard([1, 0], pass: 1), point(101.5, 80.0), 2.0) == 0
}

test "on a real site, pointing at any part of a piece of cargo picks that piece" (
  site: SiteNumber,
  angle: u8,
  slack: u8,
) {
  seabed = seabed_of(site)
  everything = List.filled_by(seabed.things.size, thing => Sighting { thing, pass: 0 })
  for id, thing in seabed.things {
    :cargo(cargo) = thing.shape else continue
    rim = thing.at + direction(F64(angle)) * (cargo.length / 2.0)
    for place in [thing.at, rim] { expect pick(seabed, everything, place, F64(slack)) == id }
  }
}

test "the next echo goes through all the cargo and small rocks, once each" (site: SiteNumber) {
  seabed = seabed_of(site)
  everything = List.filled_by(seabed.things.size, thing => Sighting { thing, pass: 0 })
  var log = Logbook(site)
  while next_echo(log, seabed, everything, point(0.0, 0.0)) is some(thing) {
    expect not log.has_contact(thing)
    log.mark(thing)
  }

  for id, thing in seabed.things {
    expect log.has_contact(id) == (thing.shape is :cargo(_) | :block(_) | :boulder(_))
  }
}

// The crate's shadow ends on the chest's face, 22.5 m out.
test "a reading is judged by the seabed as its own pass found it" {
  seabed = seabed_with([(:cargo(:crate), 100.0, 80.0), (:cargo(:gold), 100.0, 85.0)])
  var log = Logbook(1)
  for thing in [0, 1] { log.mark(thing) }
  track = line(80.0, 62.0, 120.0, 62.0)
  expect log.tow(track) and log.dive(1) and log.tow(track)

  (pass, is_chest_there) = each((0, true), (1, false))
  log.measure(0, Reading { pass, start: 1850, tip: 2250 })
  expect estimate(log.contacts[0], log, seabed)?.may_be_taller == is_chest_there
}

// A lone crate that's been marked, and passed 18 m off once with each of these tows. Its shadow
// starts at 18.5 m.
fn passed_crate(tows: [Tow]) -> (Seabed, Logbook) {
  var log = Logbook(1)
  log.mark(0)
  for tow in tows { _ = log.tow(line(80.0, 62.0, 120.0, 62.0, tow)) }
  (seabed_with([(:cargo(:crate), 100.0, 80.0)]), log)
}

type PassNumber = Int where 0 <= it < 4
type Start = u16 where 180 <= it <= 235
type Length = u16 where 1 <= it <= 40

// The ends are in notches. A ruler that runs out of the picture gives only a least height.
data Lay { pass: PassNumber, start: Start, length: Length, runs_out: Bool }
type Lays = List<Lay> where it.size <= 12

fn reading_of(lay: Lay, tow: Tow) -> Reading {
  edge: u16 = if tow == :low { 280 } else { 290 }
  tip = if lay.runs_out { edge } else { lay.start + lay.length }
  Reading { pass: lay.pass, start: lay.start * 10, tip: tip * 10 }
}

test "the table has the best of the readings that count, in whatever order they're taken" (
  tows: (Tow, Tow, Tow, Tow),
  lays: Lays,
) {
  var (seabed, log) = passed_crate([tows.0, tows.1, tows.2, tows.3])
  var close_ups: List<Estimate?> = [none, none, none, none]
  for lay in lays {
    reading = reading_of(lay, log.passes[lay.pass].tow)
    log.measure(0, reading)
    close_ups[lay.pass] = Look(seabed, log.passes[lay.pass], 0).estimate(reading, seabed)

    // This goes from the worst plain reading to the best, and then up through the least heights.
    var plain: Estimate? = none
    for tow in [Tow.high, :low] {
      for pass, given in close_ups {
        if log.passes[pass].tow == tow and given?.may_be_taller == false { plain = given }
      }
    }

    var expected = plain?.label()
    for tenths in (plain.map(it => it.decimeters() + 3) else 0)..80 {
      label = "at least {tenths / 10}.{tenths % 10} m"
      if close_ups.any(it => it?.label() == label) { expected = label }
    }

    expect estimate(log.contacts[0], log, seabed)?.label() == expected
  }
}
