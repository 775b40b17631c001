// What the divers have found, and what it's worth.
import ./cargo { Cargo, Manifest }
import ./logbook { Dive, Logbook, most_dives }
import ./plane { Point }
import ./seabed { Seabed, Thing }
import ./shapes { Shape }

pub fn worth(shape: Shape) -> Size {
  if shape is :cargo(cargo) { cargo.worth } else { 0 }
}

pub fn name(shape: Shape) -> Str {
  if shape is :cargo(cargo) { cargo.label } else { "Rock" }
}

// What each dive found, in order.
pub fn raised(log: Logbook, seabed: Seabed) -> List<Shape> {
  log.dives.filter_map(dive => seabed.things.get(dive.thing)?.shape)
}

// This goes over the seabed and not over the dives, so it can't count a thing twice.
spec fn worth_of_dived(dives: [Dive], seabed: Seabed) -> Int {
  range_list(0, seabed.things.size).sum(id => worth_if_dived(dives, seabed, id))
}

spec fn worth_if_dived(dives: [Dive], seabed: Seabed, id: Int) -> Int {
  thing = seabed.things.get(id) else return 0
  if dives.any(dive => dive.thing == id) { worth(thing.shape) } else { 0 }
}

pub fn haul(log: Logbook, seabed: Seabed) -> Int {
  // Each thing that has had a dive counts once, and nothing else counts.
  claim result == worth_of_dived(log.dives, seabed)

  // It's also the total of the finds that are listed.
  claim result == raised(log, seabed).sum(worth)

  var total = 0
  for at, dive in log.dives {
    invariant total == worth_of_dived(log.dives[..at], seabed)

    proof first_dive_adds_worth(log.dives[..at], dive, seabed)
    if seabed.things.get(dive.thing) is some(thing) { total += worth(thing.shape) }
  }

  total
}

// What the wreck has put in the purse, less what was bought for it.
pub fn profit(log: Logbook, seabed: Seabed) -> Int { haul(log, seabed) - log.spent() }

// A number of doubloons, with a true minus sign if it's a loss.
pub fn signed(doubloons: Int) -> Text { doubloons.with_commas().replace("-", "−") }

proof fn first_dive_adds_worth(dives: [Dive], dive: Dive, seabed: Seabed) {
  require every earlier in dives { earlier.thing != dive.thing }
  claim worth_of_dived(dives + [dive], seabed)
    == worth_of_dived(dives, seabed) + worth_if_dived([dive], seabed, dive.thing)

  ids = range_list(0, seabed.things.size)
  if dive.thing < seabed.things.size {
    sum_differs_at(
      ids,
      dive.thing,
      id => worth_if_dived(dives, seabed, id),
      id => worth_if_dived(dives + [dive], seabed, id),
    )
  }
}

// Whether a diver had been down to a thing by the time that a pass was towed.
spec fn was_dived_before(pass: Size, dives: [Dive], id: Int) -> Bool {
  any dive in dives { dive.thing == id and dive.passes_before <= pass }
}

spec fn as_found_by(pass: Size, dives: [Dive], id: Int, thing: Thing) -> Thing {
  is_gone = thing.shape is :cargo(_) and was_dived_before(pass, dives, id)
  if is_gone { Thing { ..thing, is_raised: true } } else { thing }
}

// The seabed as one of the logbook's passes found it, without the cargo that had been raised by
// then.
pub fn seabed_during(pass: Size, log: Logbook, take seabed: Seabed) -> Seabed {
  claim result.things.size == (old seabed).things.size
  claim every id, thing in (old seabed).things {
    identical(result.things[id], as_found_by(pass, log.dives, id, thing))
  }

  claim identical(result, Seabed { ..old seabed, things: result.things })

  for dive in log.dives {
    if dive.passes_before <= pass and seabed.things.get(dive.thing)?.shape is some(:cargo(_)) {
      seabed.things[dive.thing].is_raised = true
    }
  }

  seabed
}

fn after_dive(take log: Logbook, id: Size) -> Logbook? {
  if log.dive(id) { log } else { none }
}

// A dive changes nothing for a pass that was already in the logbook. For every later pass, the
// cargo that it raised no longer stands above the sand, and all else is as it would have been.
pub proof fn raising_changes_only_later_passes(
  log: Logbook,
  seabed: Seabed,
  raised_id: Size,
  pass: Size,
  spot: Point,
) {
  claim if after_dive(log, raised_id) returns some(later) {
    every id, was in seabed_during(pass, log, seabed).things {
      now = seabed_during(pass, later, seabed).things[id]
      if pass >= log.passes.size and id == raised_id and was.shape is :cargo(_) {
        now.height_at(spot) == 0.0
      } else {
        identical(now, was)
      }
    }
  }
}

// What the most valuable pieces are worth, if every dive that can be had raises one.
pub fn best_haul(manifest: Manifest) -> Int {
  worths = manifest.lots.flat_map(lot => List.filled(lot.count, lot.cargo.worth))
  worths.sorted().reversed()[..most_dives].sum()
}

pub fn count_chests(shapes: [Shape]) -> Size { shapes.count(shape => shape is :cargo(:gold)) }

pub fn verdict(shapes: [Shape], manifest: Manifest) -> Text {
  (chests, aboard) = (count_chests(shapes), manifest.gold().count)
  if chests == 0 { return "The sea keeps her gold" }
  if chests < aboard { return "{chests} of the {aboard} chests came up" }
  if shapes.sum(worth) == best_haul(manifest) { "A perfect survey" } else { "All the gold came up" }
}

pub fn report(shape: Shape, manifest: Manifest) -> Text {
  match shape {
    :cargo(cargo) => {
      place = manifest.place_of(cargo)
      remark(cargo, manifest.place_of(:gold) - place, place == manifest.lots.size - 1)
    }
    :block(_) => {
      height = shape.height_at(0.0, 0.0)
      "It's split as square as a chest, but it stands {height.to_fixed(1)} m tall."
    }
    else => "Only a boulder, furred with weed. Cargo has straight edges, or is perfectly round."
  }
}

// `to_gold` is how many places further down the manifest the gold is. An anchor always comes first.
table remark(cargo: Cargo, to_gold: Int, is_lightest: Bool) -> Str {
  :anchor | _     | _    => "Nothing aboard was heavier, so she sank very near here."
  :cannon | 1..=6 | _    => "It sank fast. The gold is lighter, and lies further down the current."
  :cannon | _     | _    => "It sank fast, but the gold is heavier, and lies back up the current."
  :silver | 1     | _    => "Still stacked, and still bright. The gold lies a little further down the current."
  :silver | 2..=6 | _    => "Still stacked, and still bright. The gold lies further down the current."
  :silver | _     | _    => "Still stacked, and still bright. The gold lies back up the current."
  :gold   | _     | _    => "The lock has held. Chests of one weight drift about equally far."
  :bell   | 1..=6 | _    => "Her name can still be read on it. The gold lies further down the current."
  :bell   | -1    | _    => "Her name can still be read on it. The gold lies a little way back up the current."
  :bell   | _     | _    => "Her name can still be read on it. The gold lies back up the current."
  :crate  | 1..=6 | _    => "It looks like a chest from above, but it's far taller. Try further down the current."
  :crate  | _     | _    => "It looks like a chest from above, but it's far taller. Try further up the current."
  :jar    | _     | true => "These drifted furthest of all. The rest of the trail is up the current from here."
  :jar    | 1..=6 | _    => "It's still sealed. The gold lies further down the current."
  :jar    | _     | _    => "It's still sealed. The gold lies back up the current."
}
