import ./helpers { seabed_of, seabed_with }
import ./seabed { SiteNumber }
import ./shapes { Stone }

fn dived_on(things: [Size]) -> Logbook {
  var log = Logbook(1)
  for thing in things {
    log.mark(thing)
    _ = log.dive(thing)
  }

  log
}

test "a second dive on a chest, a rock and a thing that isn't there add nothing to the haul" {
  rock = Stone { length: 2.0, width: 1.0, height: 1.0, grain: 0.0 }
  seabed =
    seabed_with([(:cargo(:gold), 9.0, 9.0), (:block(rock), 19.0, 9.0), (:cargo(:bell), 29.0, 9.0)])
  log = dived_on([2, 0, 0, 1, 77])
  expect raised(log, seabed).map(name) == ["Ship's bell", "Gold chest", "Rock"]
  expect haul(log, seabed) == 15_000
  expect haul(dived_on([]), seabed) == 0
}

test "the best haul is what diving on a site's most valuable things raises" (site: SiteNumber) {
  seabed = seabed_of(site)
  ids: List<Size> = List.filled_by(seabed.things.size, id => id)
  best_first = ids.sorted_by(id => -worth(seabed.things[id].shape))
  expect haul(dived_on(best_first), seabed) == best_haul(seabed.manifest)
}

test "a perfect survey raises the five most valuable pieces" {
  (all_gold, manifest) = (List.filled(3, Shape.cargo(:gold)), Manifest.original())
  expect verdict(all_gold + [:cargo(:bell), :cargo(:cannon)], manifest) == "All the gold came up"
  expect verdict(all_gold + [:cargo(:bell), :cargo(:silver)], manifest) == "A perfect survey"
}

test "the first wreck's divers give their hints" {
  expect Cargo.all.map(cargo => report(:cargo(cargo), Manifest.original())) == [
    "Nothing aboard was heavier, so she sank very near here.",
    "It sank fast. The gold is lighter, and lies further down the current.",
    "Still stacked, and still bright. The gold lies a little further down the current.",
    "The lock has held. Chests of one weight drift about equally far.",
    "Her name can still be read on it. The gold lies a little way back up the current.",
    "It looks like a chest from above, but it's far taller. Try further up the current.",
    "These drifted furthest of all. The rest of the trail is up the current from here.",
  ]
}

test "the possible haul and the verdict follow the wreck's own manifest" {
  var tried = Set<Int>()
  for site in 2..=101 {
    manifest = seabed_of(site).manifest
    (chests, silver) = (manifest.gold().count, manifest.lots[manifest.place_of(:silver)].count)
    if chests == 4 or (chests == 2 and silver >= 2) {
      expect best_haul(manifest) == if chests == 4 { 45_000 } else { 31_000 }
      _ = tried.add(chests)
    }

    expect verdict(List.filled(2, Shape.cargo(:gold)), manifest)
      == if chests == 2 { "All the gold came up" } else { "2 of the {chests} chests came up" }
  }

  expect tried.size == 2
}

// This goes by where the things really lie, and not by the manifest.
test "what a diver says is true of the wreck that she's on" {
  for site in 1..=300 {
    seabed = seabed_of(site)
    trail = seabed.things
      .filter(it => it.shape is :cargo(_))
      .sorted_by(it => (it.at - seabed.sinking_point).length())
      .map(it => it.shape)
    gold_at = trail.find(:cargo(:gold)) else panic("there's gold")
    for at, shape in trail {
      said = report(shape, seabed.manifest)
      if said.contains("Nothing aboard was heavier") {
        expect shape == trail[0]
      } else if said.contains("furthest of all") {
        expect shape == trail.last()
      } else if shape != :cargo(:gold) {
        expect said.contains("down the current") == (at < gold_at)
        expect said.contains("up the current") == (at > gold_at)
      }

      if shape == :cargo(:bell) and at < gold_at {
        expect said.ends_with("The gold lies further down the current.")
      }
    }
  }
}
