import ./design { Rib, Tip }
import ./presets { Preset }

test "the cells add up to the area inside the outline" {
  seed = each(Preset.maple, Preset.ash, Preset.flake).design()
  var area = 0.0
  for x in 0..seed.tip.x {
    edges = outline.edges_at(seed, F64(x) + 0.5)
    area += (edges.front - edges.back) / 100.0
  }

  expect Blade(seed).square_mm().is_near(area, area * 0.01)
  expect Blade(seed).share_eaten() == 0.0
}

test "a hole takes away a circle's area" {
  var seed = Preset.maple.design()
  before = Blade(seed).square_mm()
  seed.nibble(Spot { x: 250, y: -40 })
  expect (before - Blade(seed).square_mm()).is_near(3.1416 * 1.7 * 1.7, 0.6)
}

test "biting right across the wing drops the far end" {
  var seed = Preset.maple.design()
  for y in -130..0 by 20 { seed.nibble(Spot { x: 250, y }) }
  expect Blade(seed).scraps.is_empty() and Blade(seed).cells.any(cell => cell.x > 400)

  for y in [10, 30] { seed.nibble(Spot { x: 250, y }) }
  blade = Blade(seed)
  expect blade.cells.all(cell => cell.x < 250) and blade.cells.any(cell => cell.x > 230)
  expect blade.scraps.all(cell => cell.x > 250) and blade.scraps.any(cell => cell.x > 400)
}

const extreme_ribs = [
  Rib { front: 120, back: 100 },
  Rib { front: -160, back: -180 },
  Rib { front: 120, back: -180 },
]

test "even the most crooked wing fits the cells, and is in one piece until it's nibbled" {
  ribs = [
    extreme_ribs[each(0..3)],
    extreme_ribs[each(0..3)],
    extreme_ribs[each(0..3)],
    extreme_ribs[each(0..3)],
  ]

  blade = Blade(Design { ribs, tip: Tip { x: each(200, 580), y: each(-180, 120) }, nut: 50 })
  expect blade.scraps.size == 0
  expect blade.cells.all(cell => 0 < index_of(cell) % row_count < row_count - 1)
}
