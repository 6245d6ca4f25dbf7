import ./design { Rib, Tip }
import ./presets { Preset }
import ./helpers/designs { Bites, extreme_ribs, gnawed }

test "the cells add up to the area inside the outline" {
  seed = each(Preset.maple, Preset.ash, Preset.flake).design()
  var area = 0.0
  for x in 0..seed.tip.x {
    edges = outline.edges_at(seed, F64(x) + 0.5)
    area += (edges.front - edges.back) / 100.0
  }

  expect Blade(seed).square_mm().is_near(area, area * 0.01)
  expect Blade(seed).share_eaten() == 0.0
}

test "a hole takes away a circle's area" {
  var seed = Preset.maple.design()
  before = Blade(seed).square_mm()
  seed.nibble(Spot { x: 250, y: -40 })
  expect (before - Blade(seed).square_mm()).is_near(3.1416 * 1.7 * 1.7, 0.6)
}

test "biting right across the wing drops the far end" {
  var seed = Preset.maple.design()
  for y in -130..0 by 20 { seed.nibble(Spot { x: 250, y }) }
  expect Blade(seed).scraps.is_empty() and Blade(seed).cells.any(cell => cell.x > 400)

  for y in [10, 30] { seed.nibble(Spot { x: 250, y }) }
  blade = Blade(seed)
  expect blade.cells.all(cell => cell.x < 250) and blade.cells.any(cell => cell.x > 230)
  expect blade.scraps.all(cell => cell.x > 250) and blade.scraps.any(cell => cell.x > 400)
}

test "even the most crooked wing fits the cells, and is in one piece until it's nibbled" {
  ribs = [
    extreme_ribs[each(0..3)],
    extreme_ribs[each(0..3)],
    extreme_ribs[each(0..3)],
    extreme_ribs[each(0..3)],
  ]

  blade = Blade(Design { ribs, tip: Tip { x: each(200, 580), y: each(-180, 120) }, nut: 50 })
  expect blade.scraps.size == 0
  expect blade.cells.all(cell => 0 < index_of(cell) % row_count < row_count - 1)
}

// Searches outward from the nut, by the cells' own places.
fn joined_to_nut(cells: [Spot]) -> Set<(Int, Int)> {
  places = Set.of(cells.map(cell => (Int(cell.x), Int(cell.y))))
  var joined = Set<(Int, Int)>()
  var frontier = cells.filter(cell => cell.x == 2).map(cell => (Int(cell.x), Int(cell.y)))
  while frontier.pop() is some((x, y)) {
    if joined.has((x, y)) or not places.has((x, y)) { continue }
    joined.add((x, y))
    frontier.extend([(x - 4, y), (x + 4, y), (x, y - 4), (x, y + 4)])
  }

  joined
}

test "a wing keeps just the cells that have a path to the nut, once each" (
  seed: Design,
  bites: Bites,
) {
  bitten = gnawed(seed, bites)
  blade = Blade(bitten)
  joined = joined_to_nut(blade.cells + blade.scraps + links_of(bitten))
  expect blade.cells.size == Set.of(blade.cells).size
  expect blade.cells.all(cell => joined.has((cell.x, cell.y)))
  for scrap in blade.scraps { expect not joined.has((scrap.x, scrap.y)) }
}

test "an island inside a ring of bites drops out" {
  var seed = Preset.flake.design()
  for i in 0..16 {
    angle = F64(i) * 0.3927
    (across, up) = (angle.cos() * 50.0, angle.sin() * 50.0)
    seed.nibble(Spot { x: (180.0 + across).to_int_clamped(), y: up.to_int_clamped() })
  }

  (blade, middle) = (Blade(seed), Spot { x: 182, y: 2 })
  expect blade.scraps.has(middle) and blade.scraps.all(cell => cell.is_within(50, middle))
  expect not blade.cells.any(cell => cell.is_within(50, middle))
}

test "the cells fill any outline, and never leave it" (seed: Design) {
  cells = Set.of(cells_inside_outline(seed))
  for x in 2..seed.tip.x by 4 {
    edges = outline.edges_at(seed, F64(x))

    // This goes well past the rows that a blade has.
    for y in -302..302 by 4 {
      expect cells.has(Spot { x, y }) == (edges.back <= F64(y) <= edges.front)
    }
  }
}

test "the links keep to the wing's middle line, and can be bitten through" (
  seed: Design,
  bites: Bites,
) {
  bitten = gnawed(seed, bites)
  for link in links_of(bitten) {
    middles = [-2, 0, 2].map(step => outline.edges_at(seed, F64(link.x + step)).middle())
    expect middles.any(middle => middle - 2.0 <= F64(link.y))
    expect middles.any(middle => F64(link.y) <= middle + 2.0)
    expect not bitten.has_hole_at(link)
  }
}

// Its smooth outline, integrated without any cells, has 43.4 mm².
test "a thin wing that zigzags has just the area inside its outline" {
  (ahead, behind) = (extreme_ribs[0], extreme_ribs[1])
  zigzag = Design { ribs: [behind, ahead, behind, ahead], tip: Tip { x: 200, y: -180 }, nut: 50 }
  expect Blade(zigzag).square_mm().is_near(43.4, 1.0)
}
