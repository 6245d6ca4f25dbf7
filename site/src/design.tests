import ./presets { Preset }

test "a handle follows the pointer, and a rib's stays on its rib" {
  var seed = Preset.maple.design()
  seed.drag(:tip, Spot { x: 500, y: 30 })
  seed.drag(:back(1), Spot { x: 0, y: -150 })
  expect seed.place_of(:tip) == Spot { x: 500, y: 30 }
  expect seed.place_of(:back(1)) == Spot { x: 200, y: -150 }
  expect seed.place_of(:front(1)) == Spot { x: 200, y: 38 }
}

test "an edge stops short of the other edge, and the tip stops short of the nut" {
  var seed = Preset.maple.design()
  seed.drag(:front(0), Spot { x: 0, y: -900 })
  seed.drag(:back(1), Spot { x: 0, y: 900 })
  seed.drag(:tip, Spot { x: -900, y: 900 })
  expect seed.ribs[0] == Rib { front: -42, back: -62 }
  expect seed.ribs[1] == Rib { front: 38, back: 18 }
  expect seed.tip == Tip { x: 200, y: 120 }
}

test "nibbling one place twice makes one hole, and mending fills only that one" {
  var seed = Preset.maple.design()
  for x in [200, 203, 300] { seed.nibble(Spot { x, y: -40 }) }
  expect seed.holes.size == 2
  seed.mend(Spot { x: 210, y: -45 })
  expect seed.holes == [Spot { x: 300, y: -40 }]
}

test "nibbling stops at the limit" {
  var seed = Preset.maple.design()
  for i in 0..250 { seed.nibble(Spot { x: i % 25 * 20, y: i / 25 * -20 }) }
  expect seed.holes.size == 200
}

test "designs are alike whatever order their holes were bitten in" {
  lace = Preset.lace.design()
  expect are_alike(lace, Design { ..lace, holes: lace.holes.reversed() })
}

test "the least change to the outline, the nut or the holes makes another design" {
  lace = Preset.lace.design()
  var other = copy lace
  match each(0..5) {
    0 => other.nut += 1
    1 => other.drag(:tip, Spot { x: 441, y: -42 })
    2 => other.drag(:back(3), Spot { x: 0, y: -117 })
    3 => other.nibble(Spot { x: 100, y: 0 })
    else => other.holes[9].x += 1
  }

  expect not are_alike(lace, other) and not are_alike(other, lace)
}
