import random
import ./presets { Preset }
import ./helpers/designs { Bites, crooked_and_bitten, gnawed }

fn is_rubbed_out(offcuts: Offcuts?, x: F64, y: F64) -> Bool {
  sheet = offcuts else return false
  (column, row) = ((x + 11.0) / 2.0, (y + 261.0) / 2.0)
  sheet.specks[row.to_int_clamped() * sheet.column_count + column.to_int_clamped()] == :dropped
}

fn expect_just_scraps_rubbed_out(seed: Design) {
  blade = Blade(seed)
  offcuts = offcuts_of(seed, blade)
  for cell in blade.cells { expect not is_rubbed_out(offcuts, F64(cell.x), F64(cell.y)) }
  for scrap in blade.scraps { expect is_rubbed_out(offcuts, F64(scrap.x), F64(scrap.y)) }

  // Along the edges and the middle, nothing is left that's far from every counted cell. A steep
  // wing moves up to 3 mm between two columns of them.
  for x in 0..=seed.tip.x {
    edges = outline.edges_at(seed, F64(x))
    near = blade.cells.filter(cell => (cell.x - x).abs() <= 40)
    for y in [edges.back, edges.middle(), edges.front] {
      spot = Spot { x, y: y.round().to_int_clamped() }
      if seed.has_hole_at(spot) or near.any(cell => cell.is_within(40, spot)) { continue }
      expect (seed, spot, is_rubbed_out(offcuts, F64(x), y)) == (seed, spot, true)
    }
  }
}

test "all that has dropped off any wing is rubbed out, and none of its cells" (
  seed: Design,
  bites: Bites,
) {
  set_time_limit(120s)
  expect_just_scraps_rubbed_out(gnawed(seed, bites))
}

test "so is all that has dropped off a thin wing that zigzags" (luck: u32) {
  set_time_limit(120s)
  var rng = random.new(luck)
  expect_just_scraps_rubbed_out(crooked_and_bitten(edit rng))
}

test "a crooked wing's stump is left whole, between its cells too" (luck: u32) {
  set_time_limit(120s)
  var rng = random.new(luck)
  seed = crooked_and_bitten(edit rng)
  offcuts = offcuts_of(seed, Blade(seed))
  first_bite = seed.holes.map(hole => hole.x).min() else 0
  for x in 0..first_bite - hole_radius - 4 {
    edges = outline.edges_at(seed, F64(x))
    for y in [edges.back, edges.front] { expect not is_rubbed_out(offcuts, F64(x), y) }
  }
}

test "nothing is rubbed out of a wing that has lost nothing but its holes" {
  seed = Preset.lace.design()
  offcuts = offcuts_of(seed, Blade(seed))
  for x in 0..=seed.tip.x {
    edges = outline.edges_at(seed, F64(x))
    for y in edges.back.to_int_clamped()..=edges.front.to_int_clamped() {
      expect seed.has_hole_at(Spot { x, y }) or not is_rubbed_out(offcuts, F64(x), F64(y))
    }
  }
}

test "a crumb between four bites is rubbed out, though it has no cell" {
  holes = [(187, 13), (213, 13), (187, -13), (213, -13)].map(((x, y)) => Spot { x, y })
  seed = Design { ..Preset.flake.design(), holes }
  expect Blade(seed).scraps.is_empty() and not seed.has_hole_at(Spot { x: 200, y: 0 })
  expect is_rubbed_out(offcuts_of(seed, Blade(seed)), 200.0, 0.0)
}
