// What the divers have found, and what it's worth.
import ./cargo { Cargo }
import ./logbook { Logbook, dive_allowance }
import ./seabed { Seabed }
import ./shapes { Shape }

pub fn worth(shape: Shape) -> Size {
  if shape is :cargo(cargo) { cargo.worth } else { 0 }
}

pub fn name(shape: Shape) -> Str {
  if shape is :cargo(cargo) { cargo.label } else { "Rock" }
}

// What each dive found, in order.
pub fn raised(log: Logbook, seabed: Seabed) -> List<Shape> {
  log.dives.filter_map(dive => seabed.things.get(dive.thing)?.shape)
}

// The seabed as one of the logbook's passes found it, without the cargo that had been raised by
// then.
pub fn seabed_during(pass: Size, log: Logbook, take seabed: Seabed) -> Seabed {
  for dive in log.dives {
    if dive.passes_before <= pass and seabed.things.get(dive.thing)?.shape is some(:cargo(_)) {
      seabed.things[dive.thing].is_raised = true
    }
  }

  seabed
}

// The most that the dives could raise.
pub fn best_haul() -> Int {
  worths = Cargo.all.flat_map(cargo => List.filled(cargo.count, cargo.worth)).sorted().reversed()
  worths[..dive_allowance].sum()
}

pub fn verdict(shapes: [Shape]) -> Text {
  chests = shapes.count(shape => shape is :cargo(:gold))
  if chests == 0 { return "The sea keeps her gold" }
  if chests < Cargo.gold.count { return "{chests} of the {Cargo.gold.count} chests came up" }
  if shapes.sum(worth) == best_haul() { "A perfect survey" } else { "All the gold came up" }
}

const all_gold: List<Shape> = List.filled(3, Shape.cargo(:gold))
expect verdict(all_gold + [:cargo(:bell), :cargo(:cannon)]) == "All the gold came up"
expect verdict(all_gold + [:cargo(:bell), :cargo(:silver)]) == "A perfect survey"

pub fn report(shape: Shape) -> Text {
  match shape {
    :cargo(cargo) => remark(cargo)
    :block(_) => {
      height = shape.height_at(0.0, 0.0)
      "It's split as square as a chest, but it stands {height.to_fixed(1)} m tall."
    }
    else => "Only a boulder, furred with weed. Cargo has straight edges, or is perfectly round."
  }
}

table remark(cargo: Cargo) -> Str {
  :anchor => "Nothing aboard was heavier, so she sank very near here."
  :cannon => "It sank fast. The gold is lighter, and lies further down the current."
  :silver => "Still stacked, and still bright. The gold lies a little further down the current."
  :gold   => "The lock has held. Chests of one weight drift about equally far."
  :bell   => "Her name can still be read on it. The gold lies a little way back up the current."
  :crate  => "It looks like a chest from above, but it's far taller. Try further up the current."
  :jar    => "These drifted furthest of all. The rest of the trail is up the current from here."
}
