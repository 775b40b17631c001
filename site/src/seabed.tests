import ./cargo { Cargo }

test "a site is the same each time, and differs from the next" {
  expect Seabed(7) == Seabed(7)
  expect Seabed(7).sinking_point != Seabed(8).sinking_point
}

// Each piece of cargo, nearest to the hull first.
fn cargo_outward(seabed: Seabed) -> List<Cargo> {
  expect seabed.things[hull].shape is :hull and seabed.things[hull].at == seabed.sinking_point
  seabed.things.sorted_by(it => (it.at - seabed.sinking_point).length()).filter_map(it => {
    if it.shape is :cargo(cargo) { some(cargo) } else { none }
  })
}

test "on every site, the whole cargo lies in order of weight, in the area and clear of all else" {
  set_time_limit(120s)
  manifest = Cargo.all.sorted_by(it => -it.weight).flat_map(it => List.filled(it.count, it))
  for site in 1..=site_count {
    seabed = Seabed(site)
    expect cargo_outward(seabed) == manifest
    for index, thing in seabed.things {
      expect 3.0 < thing.at.x < plane.width - 3.0 and 3.0 < thing.at.y < plane.height - 3.0
      expect seabed.things[..index].all(other => {
        (other.at - thing.at).length() > other.shape.radius() + thing.shape.radius()
      })
    }
  }
}

test "no squared block is within a quarter of a meter of a gold chest's height" (site: SiteNumber) {
  blocks = Seabed(site).things.filter(it => it.shape is :block(_))
  expect blocks.size >= 8
  for block in blocks {
    expect (block.height_at(block.at) - Cargo.gold.height).abs() > 0.25
  }
}
