import random

const gold: Lot = Lot { cargo: :gold, count: 3, weight: 600 }

test "600 kg of gold drifts 50 m along the current, and then chance moves it" {
  southward = Current { east: 0, south: 100 }
  straight = settle(gold, southward, Scatter { further: 0, aside: 0 })
  expect (straight.east, straight.south) == (0, 50_000)
  strayed = settle(gold, southward, Scatter { further: 8, aside: 20 })
  expect (strayed.east, strayed.south) == (-10_000, 54_000)
}

test "everything on the manifest is laid, and nothing else" (current: Current, seed: u32) {
  var rng = random.new(seed)
  manifest = Manifest.original()
  pieces = lay(manifest, current, edit rng)
  expect pieces.map(it => it.lot) == manifest.lots.flat_map(lot => List.filled(lot.count, lot))
}
