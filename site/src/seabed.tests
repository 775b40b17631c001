import crc
import ./cargo { Cargo }
import ./helpers { seabed_of }

test "a site is the same each time, and differs from the next" {
  expect seabed_of(7) == seabed_of(7)
  expect seabed_of(7).sinking_point != seabed_of(8).sinking_point
}

// Each piece of cargo, nearest to the hull first.
fn cargo_outward(seabed: Seabed) -> List<Cargo> {
  expect seabed.things[hull].shape is :hull and seabed.things[hull].at == seabed.sinking_point
  seabed.things.sorted_by(it => (it.at - seabed.sinking_point).length()).filter_map(it => {
    if it.shape is :cargo(cargo) { some(cargo) } else { none }
  })
}

test "on every site, the whole cargo lies in order of weight, in the area and clear of all else" {
  set_time_limit(120s)
  layout = each(Layout.original, Layout.varied)
  for site in 1..=site_count {
    seabed = lay_out(site, layout)
    lots = seabed.manifest.lots.sorted_by(it => -it.weight)
    expect cargo_outward(seabed) == lots.flat_map(it => List.filled(it.count, it.cargo))
    for index, thing in seabed.things {
      expect 3.0 < thing.at.x < plane.width - 3.0 and 3.0 < thing.at.y < plane.height - 3.0
      expect seabed.things[..index].all(other => {
        (other.at - thing.at).length() > other.shape.radius() + thing.shape.radius()
      })
    }
  }
}

test "no squared block is within a quarter of a meter of a gold chest's height" (
  site: SiteNumber,
  layout: Layout,
) {
  blocks = lay_out(site, layout).things.filter(it => it.shape is :block(_))
  expect blocks.size >= 8
  for block in blocks {
    expect (block.height_at(block.at) - Cargo.gold.height).abs() > 0.25
  }
}

expect seabed_of(1) == lay_out(1, :original)

fn places_of_gold(seabed: Seabed) -> List<Point> {
  seabed.things.filter(it => it.shape is :cargo(:gold)).map(it => it.at)
}

test "every later wreck has every kind, two to four chests, and three squared rocks among them" {
  set_time_limit(120s)
  for site in 2..=site_count {
    seabed = seabed_of(site)
    (lots, chests) = (seabed.manifest.lots, places_of_gold(seabed))
    expect lots.map(it => Int(it.cargo)).sorted() == [0, 1, 2, 3, 4, 5, 6]
    expect lots[0].cargo == :anchor
    for place in 1..7 { expect lots[place - 1].weight > lots[place].weight }
    expect 2 <= chests.size <= 4

    decoys = seabed.things.count(
      rock => rock.shape is :block(_) and chests.any(chest => {
        further =
          (rock.at - seabed.sinking_point).length() - (chest - seabed.sinking_point).length()
        (rock.at - chest).length() < 12.0 and further.abs() < 3.0
      })
    )

    expect decoys >= 3
  }
}

test "among wrecks 2 to 101, the chests differ in number and in how far they drifted" {
  drifts = List.filled_by(100, index => {
    seabed = seabed_of(index + 2)
    places_of_gold(seabed).map(chest => (chest - seabed.sinking_point).length())
  })

  for count in 2..=4 { expect drifts.any(it => it.size == count) }
  expect drifts.count(it => it.all(meters => meters < 48.0)) >= 15
  expect drifts.count(it => it.all(meters => meters > 60.0)) >= 15
  expect Set.of(List.filled_by(100, index => seabed_of(index + 2).manifest.lots)).size == 100
}

// All that a saved logbook relies on: which thing has each place in the list, where it lies, and
// the heights that its readings were taken from. Lengths are rounded to the millimeter.
fn fingerprint(seabed: Seabed) -> List<u8> {
  var bytes = List<u8>()
  for thing in seabed.things {
    (kind, stone): (Str, Stone?) = match thing.shape {
      :cargo(cargo) => (cargo.name, none)
      :boulder(stone) => ("boulder", stone)
      :block(stone) => ("block", stone)
      :reef(stone) => ("reef", stone)
      :hull => ("hull", none)
    }

    bytes.extend(kind)
    off_middle = thing.at + point(0.3, 0.2)
    var lengths: List<F64> = [thing.at.x, thing.at.y, thing.facing.x, thing.facing.y]
    lengths += [thing.shape.radius(), thing.height_at(off_middle), seabed.sand_at(off_middle)]
    if stone is some(it) { lengths += [it.length, it.width, it.height, it.grain] }
    for meters in lengths {
      bytes.put_le32(u32.wrap((meters * 1000.0).round().to_int_clamped()))
    }
  }

  bytes
}

// If this fails, people's saved logbooks would name other things than they did. So keep this
// layout for them, and have new logbooks say that they're on another.
test "all the sites are as they were when logbooks were first saved under the present key" {
  set_time_limit(120s)
  var checksum: u32 = 0
  for site in 1..=site_count {
    checksum = crc.crc32(checksum, fingerprint(lay_out(site, :original)))
  }

  expect checksum == 2_929_185_671
}

// The same goes for this one, and the purse and the atlas's charts rest on it too.
test "all the later wrecks are as they were when voyages were first saved" {
  set_time_limit(120s)
  var checksum: u32 = 0
  for site in 2..=site_count {
    seabed = seabed_of(site)
    weights = seabed.manifest.lots.map(lot => "{lot.weight}").join(" ")
    checksum = crc.crc32(checksum, concat([fingerprint(seabed), weights]))
  }

  expect checksum == 3_071_299_470
}
