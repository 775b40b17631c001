import ./helpers { line }

test "the allowance can be towed to its last meter, and no further" {
  var log = Logbook(1)
  for _ in 0..5 { expect log.tow(line(0.0, 9.0, 230.0, 9.0)) }
  expect log.meters_left() == 50
  expect not log.tow(line(0.0, 9.0, 51.0, 9.0))
  expect log.tow(line(0.0, 0.0, 30.0, 40.0))
  expect log.meters_left() == 0
}

test "a thing that's marked twice is one contact, and is raised once" {
  var log = Logbook(1)
  for thing in [8, 3, 8] { log.mark(thing) }
  expect log.contacts.map(it => it.thing) == [8, 3]
  expect log.dive(8) and not log.dive(8)
  expect not log.dive(4)
  expect log.dives_left() == 4
}

test "there's no sixth dive" {
  var log = Logbook(1)
  for thing in 1..=6 {
    log.mark(thing)
    expect log.dive(thing) == (thing <= 5)
  }
}

test "once the chart has given the answers away, there's no more towing or diving" {
  var log = Logbook(1)
  log.mark(8)
  log.close()
  expect not log.dive(8) and not log.tow(line(0.0, 0.0, 9.0, 9.0))
}

fn saved_with_dives(things: [Int]) -> Logbook? {
  dives = json.encode(things.map(thing => Dive { thing, passes_before: 0 }))
  json.try_decode<Logbook>(`{"site": 1, "dives": ` + dives + `}`)
}

test "a saved logbook that raises one thing twice isn't read" {
  expect saved_with_dives([8, 9]) is not none
  expect saved_with_dives([8, 8]) is none
}

test "a saved logbook that has a sixth dive, or two contacts for one thing, isn't read" {
  expect saved_with_dives([1, 2, 3, 4, 5]) is not none
  expect saved_with_dives([1, 2, 3, 4, 5, 6]) is none
  expect json.try_decode<Logbook>(`{"site":1,"contacts":[{"thing":8},{"thing":9}]}`) is not none
  expect json.try_decode<Logbook>(`{"site":1,"contacts":[{"thing":8},{"thing":8}]}`) is none
}

test "a saved logbook that has towed a meter too far isn't read" {
  (last, is_read) = each((50.0, true), (51.0, false))
  passes = json.encode(List.filled(5, line(0.0, 9.0, 230.0, 9.0)) + [line(0.0, 9.0, last, 9.0)])
  expect (json.try_decode<Logbook>(`{"site": 1, "passes": ` + passes + `}`) is not none) == is_read
}

test "a later wreck has 600 m and three dives, and no more until they're bought" {
  var log = Logbook(2)
  for _ in 0..3 { expect log.tow(line(0.0, 9.0, 200.0, 9.0)) }
  for thing in 1..=4 {
    log.mark(thing)
    expect log.dive(thing) == (thing <= 3)
  }

  expect not log.tow(line(0.0, 9.0, 1.0, 9.0))
  log.buy(:towing)
  log.buy(:dive)
  expect not log.tow(line(0.0, 9.0, 201.0, 9.0)) and log.tow(line(0.0, 9.0, 200.0, 9.0))
  expect log.dive(4) and (log.meters_left(), log.dives_left(), log.spent()) == (0, 0, 3500)
}

test "a saved logbook isn't read if it's over what was bought, or bought more than can be" {
  dives = json.encode([1, 2, 3, 4].map(thing => Dive { thing, passes_before: 0 }))
  (fields, is_read) = each(
    (`"dives_bought":1,"dives":` + dives, true),
    (`"dives_bought":0,"dives":` + dives, false),
    (`"dives_bought":2,"tows_bought":3`, true),
    (`"dives_bought":3`, false),
    (`"tows_bought":4`, false),
  )

  text = `{"site":2,"is_original":false,` + fields + `}`
  expect (json.try_decode<Logbook>(text) is not none) == is_read
}
