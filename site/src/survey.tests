import ./helpers { Shade, line, seabed_of, seabed_with, shade_at }
import ./pass { Pass, Tow }
import ./plane { direction, point }
import ./seabed { SiteNumber }
import ./shapes

fn crate_and_cannon() -> Seabed {
  seabed_with([(:cargo(:crate), 100.0, 80.0), (:cargo(:cannon), 100.0, 120.0)])
}

fn logged(passes: [Pass]) -> Logbook {
  var log = Logbook(1)
  for pass in passes { _ = log.tow(pass) }
  log
}

fn surveyed(seabed: Seabed, passes: [Pass]) -> Survey {
  var survey = Survey()
  survey.advance(seabed, logged(passes), 1000.0)
  survey
}

fn shades(take survey: Survey, x: Int, ys: [Int]) -> List<Shade> {
  patch = survey.take_changes() else panic("nothing was swept")
  ys.map(y => shade_at(patch.picture, x * 5 - patch.left, y * 5 - patch.top))
}

test "a pass paints both sides but not its track, with the shadow on the far side of a thing" {
  survey = surveyed(crate_and_cannon(), [line(90.0, 65.0, 110.0, 65.0)])
  expect shades(survey, 100, [55, 65, 77, 83, 88]) == [:bright, :clear, :bright, :black, :bright]
}

test "passes on both sides leave both shadows in the mosaic, and are two sightings of one thing" {
  passes = [line(90.0, 65.0, 110.0, 65.0), line(110.0, 91.0, 90.0, 91.0)]
  survey = surveyed(crate_and_cannon(), passes)
  expect survey.sightings == [Sighting { thing: 0, pass: 0 }, Sighting { thing: 0, pass: 1 }]
  expect shades(survey, 100, [72, 77, 83, 88]) == [:bright, :dim, :dim, :bright]
}

test "a thing isn't sighted if it's out of reach, under the track or still ahead" {
  seabed = crate_and_cannon()
  expect surveyed(seabed, [line(90.0, 80.0, 110.0, 80.0)]).sightings.is_empty()
  expect surveyed(seabed, [line(90.0, 80.0, 110.0, 80.0, :high)]).sightings.map(it => it.thing)
    == [1]

  var survey = Survey()
  passes = [line(90.0, 65.0, 110.0, 65.0)]
  survey.advance(seabed, logged(passes), 8.0)
  expect survey.sightings.is_empty()
  survey.advance(seabed, logged(passes), 2.0)
  expect survey.sightings.size == 1 and survey.passes_done == 0
}

test "a thing that's wholly in another's shadow isn't sighted" {
  rock = shapes.Stone { length: 4.0, width: 1.0, height: 2.0, grain: 0.0 }
  seabed = seabed_with([(:block(rock), 100.0, 80.0), (:cargo(:gold), 100.0, 83.0)])
  expect surveyed(seabed, [line(90.0, 65.0, 110.0, 65.0)]).sightings.map(it => it.thing) == [0]
}

test "passes along the edges and into the corners stay inside the mosaic" {
  var survey =
    surveyed(seabed_of(1), [line(0.0, 0.0, 240.0, 160.0, :high), line(240.0, 0.0, 0.0, 0.0)])
  patch = survey.take_changes() else panic("nothing was swept")
  expect (patch.left, patch.top, patch.picture.width, patch.picture.height) == (0, 0, 1200, 800)
  expect survey.take_changes() is none
}

test "raised cargo is gone from later passes but not from earlier ones, and a rock stays" {
  rock = shapes.Stone { length: 2.0, width: 1.0, height: 1.0, grain: 0.0 }
  seabed = seabed_with([(:cargo(:gold), 95.0, 80.0), (:block(rock), 105.0, 80.0)])
  var log = logged([line(90.0, 65.0, 110.0, 65.0)]), survey = Survey()
  for thing in [0, 1] {
    log.mark(thing)
    expect log.dive(thing)
  }

  expect log.tow(line(90.0, 65.0, 110.0, 65.0))
  survey.advance(seabed, log, 100.0)
  expect survey.sightings.map(it => (it.pass, it.thing)) == [(0, 0), (0, 1), (1, 1)]
}

type Aside = Int where -30 <= it <= 30

// A short pass that has a place abeam of its middle.
fn pass_by(place: plane.Point, angle: u8, aside: Aside, tow: Tow) -> Pass? {
  ahead = direction(F64(angle))
  abeam = place + ahead.perpendicular() * F64(aside)
  Pass.between(abeam - ahead * 3.0, abeam + ahead * 3.0, tow)
}

test "on any heading, a pass sights just what echoes, and its shadows lie where they fell" (
  site: SiteNumber,
  choice: u8,
  angle: u8,
  aside: Aside,
  tow: Tow,
) {
  seabed = seabed_of(site)
  pass = pass_by(seabed.things[Int(choice) % seabed.things.size].at, angle, aside, tow) else return
  var survey = surveyed(seabed, [pass])
  patch = survey.take_changes() else panic("nothing was swept")

  // For each 20 cm square of the map, this has whether the samples beside its middle were lit.
  var echoed = Set<Size>(), lights = Map<(Int, Int), List<Bool>>()
  for ping in 0..=(pass.length() * 5.0).to_int_clamped() {
    for outward in [pass.starboard(), -pass.starboard()] {
      beam = Beam { sonar: pass.place(F64(ping) * 0.2), outward, tow, step: 0.2 }
      for index, echo in sonar.ping(seabed, beam) {
        if index < (if tow == :low { 5 } else { 8 }) { continue }
        if echo is some(heard) and heard.thing is some(thing) { _ = echoed.add(thing) }
        corner = beam.place(index) * 5.0 - point(0.5, 0.5)
        (x, y) = (corner.x.floor().to_int_clamped(), corner.y.floor().to_int_clamped())
        for square in [(x, y), (x + 1, y), (x, y + 1), (x + 1, y + 1)] {
          lights.get_or_insert(square, []).push(echo is not none)
        }
      }
    }
  }

  expect survey.sightings.size == echoed.size
  for thing in echoed { expect survey.sightings.has(Sighting { thing, pass: 0 }) }
  for square, lit in lights {
    (x, y) = square
    if not (0 < x < 1199 and 0 < y < 799) { continue }
    shade = shade_at(patch.picture, x - patch.left, y - patch.top)
    if not lit.has(true) { expect shade is :black | :clear }
    if not lit.has(false) { expect shade != :black }
  }
}

type Chest = Int where 0 <= it <= 1
type Move = tow(angle: u8, aside: Aside) | dive(Chest) | sweep(decimeters: u8)
type Moves = List<Move> where it.size <= 8

test "a reload gives the same survey, even if dives were made in the middle of passes" (
  moves: Moves,
) {
  seabed = seabed_with([(:cargo(:gold), 99.0, 80.0), (:cargo(:gold), 101.0, 80.0)])
  var log = logged([line(97.0, 65.0, 103.0, 65.0)]), watched = Survey(), reloaded = Survey()
  for move in moves {
    match move {
      :tow(angle, aside) => if pass_by(point(100.0, 80.0), angle, aside, :low) is some(pass) {
        expect log.tow(pass)
      }
      :dive(chest) => {
        log.mark(chest)
        _ = log.dive(chest)
      }
      :sweep(decimeters) => watched.advance(seabed, log, F64(decimeters) / 10.0)
    }
  }

  watched.advance(seabed, log, 1000.0)
  reloaded.advance(seabed, log, 1000.0)
  expect watched.passes_done == log.passes.size and watched.sightings == reloaded.sightings
  expect watched.take_changes() == reloaded.take_changes()
}
