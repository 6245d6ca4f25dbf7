import ./design { Rib, Tip }
import ./outline
import ./presets { Preset }
import ./helpers/designs { Bites, gnawed }

// A straight wing 4.8 mm wide and 50 mm long, whose last 10 mm are rounded off.
fn plank(nut: NutWeight) -> Design {
  Design { ribs: [Rib { front: 24, back: -24 }; 4], tip: Tip { x: 500, y: 0 }, nut }
}

// By hand, it has 230 mm² of paper, which weighs 9.2 mg at 24.0 mm. Its vein is four cells wide,
// and adds 12.7 mg at 24.8 mm, about 1.5 mm in front of the middle.
test "a plank weighs and balances as it does on paper" {
  point = Body(plank(20)).balance
  expect point.mg().is_near(41.9, 0.3)
  expect point.x().is_near((9.2 * 240.0 + 12.7 * 248.0) / 41.9, 2.0)
  expect point.y().is_near(12.7 * 15.0 / 41.9, 0.2)
}

test "a plank's strips are 4 mm by 4.8 mm, and are placed from the balance point" {
  body = Body(plank(20))
  expect body.strips.size == 13
  for i, strip in body.strips[..10] {
    expect strip.area.is_near(19.2e-6, 1e-12) and strip.chord.is_near(4.8e-3, 1e-9)
    expect strip.center.x.is_near(F64(i) * 4e-3 + 2e-3 - body.balance.x() * 1e-4, 1e-9)
  }
}

// The wing is nearly a rod of 21.9 mg and 49 mm, whose middle is 11.7 mm from the balance point.
test "a plank resists spinning as a rod and a ball would" {
  mg_mm2 = 21.9 * (49.0 * 49.0 / 12.0 + 11.7 * 11.7) + 20.0 * (12.8 * 12.8 + 0.4 * 2.6 * 2.6)
  expect (Body(plank(20)).inertia.z.z * 1e12).is_near(mg_mm2, mg_mm2 * 0.02)
}

test "each kind of edit moves the balance point the way that it should" {
  maple = Preset.maple.design()
  before = Body(maple).balance
  expect Body(Design { ..maple, nut: 200 }).balance.x() < before.x()
  expect Body(Design { ..maple, holes: [Spot { x: 380, y: -40 }] }).balance.x() < before.x()
  expect Body(Design { ..maple, tip: Tip { x: 560, y: -42 } }).balance.x() > before.x()

  var broad = copy maple
  broad.drag(:back(2), Spot { x: 0, y: -180 })
  expect Body(broad).balance.y() < before.y()
}

test "a hole takes area from its own strip and no other" {
  whole = Body(Preset.maple.design())
  holed = Body(Design { ..whole.design, holes: [Spot { x: 260, y: -40 }] })
  for i, strip in holed.strips {
    lost = whole.strips[i].area - strip.area
    expect if i == 6 { lost.is_near(9.1e-6, 0.9e-6) } else { lost == 0.0 }
  }
}

test "any seed would sit level on a pin at its balance point" (seed: Design) {
  body = Body(seed)
  var tipping = vec3(0.0, 0.0, 0.0)
  for part in balance.parts_of(seed, body.blade) {
    tipping += place(part.at, body.balance) * F64(part.weight)
  }

  expect tipping.length() < 1e-6
  expect (body.strips.sum(strip => strip.area) * 1e6).is_near(body.blade.square_mm(), 1e-6)
}

test "a strip's chord is the wing's width, from the narrowest wing to the widest" {
  for width in 20..=300 by 20 {
    body = Body(Design { ..plank(20), ribs: [Rib { front: 120, back: 120 - width }; 4] })
    meters = F64(width) * 1e-4

    // These lie between the first rib and the last, where the edges are straight.
    for strip in body.strips[3..9] {
      expect strip.chord.is_near(meters, 1e-9) and strip.area.is_near(meters * 4e-3, 1e-12)
      expect (strip.center.y - body.nut_center.y).is_near(0.012 - meters / 2.0, 1e-9)
    }
  }
}

// A cell or the nut, in the units of a person with a ruler and a scale.
data Speck { x: F64, y: F64, mg: F64 }

// A cell is 0.16 mm² of paper at 0.04 mg each, or five times that within 1.5 mm of the front edge.
fn specks_of(seed: Design) -> List<Speck> {
  nut = Speck { x: 0.0, y: 0.0, mg: F64(seed.nut) }
  wing = Blade(seed).cells.map(cell => {
    is_vein = F64(cell.y) > outline.edges_at(seed, F64(cell.x)).front - 15.0
    Speck { x: F64(cell.x) / 10.0, y: F64(cell.y) / 10.0, mg: if is_vein { 0.032 } else { 0.0064 } }
  })

  wing + [nut]
}

fn expect_weight_from_shape(seed: Design) {
  (body, specks) = (Body(seed), specks_of(seed))
  mg = specks.sum(speck => speck.mg)
  x = specks.sum(speck => speck.mg * speck.x) / mg
  y = specks.sum(speck => speck.mg * speck.y) / mg
  expect (body.kg * 1e6).is_near(mg, 1e-6)
  expect (body.nut_center * 1e3 + vec3(x, y, 0.0)).length() < 1e-6

  // Turning about each axis, a body has the angular momentum of its specks and of a solid ball.
  ball = 0.4 * F64(seed.nut) * (0.95 * F64(seed.nut).cbrt()).powi(2)
  for axis in [vec3(1.0, 0.0, 0.0), vec3(0.0, 1.0, 0.0), vec3(0.0, 0.0, 1.0)] {
    var momentum = axis * ball
    for speck in specks {
      arm = vec3(speck.x - x, speck.y - y, 0.0)
      momentum += arm.cross(axis.cross(arm)) * speck.mg
    }

    expect (body.inertia.apply(axis) * 1e12 - momentum).length() < 1e-4
    expect (body.inverse_inertia.apply(momentum * 1e-12) - axis).length() < 1e-6
  }
}

fn expect_strips_from_shape(seed: Design) {
  body = Body(seed)
  bands = List.filled_by(15, i => body.blade.cells.filter(cell => 40 * i <= cell.x < 40 * i + 40))
  expect body.strips.size == bands.count(band => not band.is_empty())
  for i, strip in body.strips {
    count = F64(bands[i].size)
    x = F64(bands[i].sum(cell => cell.x)) / 10.0 / count
    y = F64(bands[i].sum(cell => cell.y)) / 10.0 / count
    expect (strip.area * 1e6).is_near(count * 0.16, 1e-6)
    expect ((strip.center - body.nut_center) * 1e3 - vec3(x, y, 0.0)).length() < 1e-6

    // A rectangle's variance is a twelfth of its side squared, and so is each cell's own.
    variance = F64(bands[i].sum(cell => cell.y * cell.y)) / 100.0 / count - y * y + 0.16 / 12.0
    expect ((strip.chord * 1e3).powi(2) / 12.0).is_near(variance, 1e-6)
  }
}

test "any seed's weight, inertia and strips are those of its cells" (seed: Design, bites: Bites) {
  expect_weight_from_shape(gnawed(seed, bites))
  expect_strips_from_shape(gnawed(seed, bites))
}

test "so are those of the largest and smallest seeds" {
  rib = each(
    Rib { front: 120, back: -180 },
    Rib { front: 120, back: 100 },
    Rib { front: -160, back: -180 },
  )
  seed = Design {
    ribs: [rib; 4],
    tip: Tip { x: each(200, 580), y: each(-180, 120) },
    nut: each(5, 250),
  }

  expect_weight_from_shape(seed)
  expect_strips_from_shape(seed)
}

// A nut is drawn as an oval, which reaches between 0.9 and 1.2 times its radius.
test "any wing can be bitten wherever it shows, but not on its nut or on bare paper" (
  seed: Design,
) {
  body = Body(seed)
  radius = 9.5 * F64(seed.nut).cbrt()
  for i, cell in body.blade.cells {
    distance = F64(cell.x).hypot(F64(cell.y))
    if distance < 0.9 * radius { expect not body.can_be_bitten_at(cell) }
    if distance > 1.2 * radius and i % 31 == 0 { expect body.can_be_bitten_at(cell) }
  }

  expect not body.can_be_bitten_at(Spot { x: seed.tip.x + 17, y: seed.tip.y })
}
