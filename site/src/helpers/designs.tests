// Odd designs, for tests to try.
import random { Rng }
import ../body { Body }
import ../design { Design, NutWeight, Rib, Spot, Tip }
import ../outline
import ../presets { Preset }

pub const extreme_ribs = [
  Rib { front: 120, back: 100 },
  Rib { front: -160, back: -180 },
  Rib { front: 120, back: -180 },
]

// Generated holes seldom meet, so these are bitten in lines that cross the wing's part of the
// sheet.
pub data Bite { x: u8, slant: i8, from: u8, length: u8 }
pub type Bites = List<Bite> where it.size <= 4

pub fn gnawed(seed: Design, bites: Bites) -> Design {
  var bitten = Design { ..seed, holes: seed.holes.first_items(8) }
  for bite in bites {
    for step in 0..Int(bite.length) % 24 {
      x = Int(bite.x) * 37 % seed.tip.x + step * bite.slant / 8
      bitten.nibble(Spot { x, y: 140 - Int(bite.from) - step * 20 })
    }
  }

  bitten
}

// Most of its ribs are thin and at the limits. It's bitten along its middle line, and across.
pub fn crooked_and_bitten(edit rng: Rng) -> Design {
  var seed = Preset.dart.design()
  seed.tip = Tip { x: [200, 201 + rng.below(380)][rng.below(2)], y: rng.below(301) - 180 }
  for edit rib in seed.ribs {
    back = rng.below(281) - 180
    rib = (extreme_ribs[..] + [Rib { front: back + 20, back }])[rng.below(4)]
  }

  for _ in 0..=rng.below(3) {
    x = 30 + rng.below(seed.tip.x - 30)
    edges = outline.edges_at(seed, F64(x))
    slant = rng.below(21) - 10
    for step in 0..=((edges.front - edges.back) / 24.0).to_int_clamped() {
      seed.nibble(Spot { x: x + step * slant, y: edges.back.to_int_clamped() + 10 + step * 24 })
    }
  }

  seed
}

// The maple, with its wing nibbled off as close to the lightest nut as it can be.
pub fn bare_nut(nut: NutWeight) -> Design {
  var seed = Design { ..Preset.maple.design(), nut: 5 }
  for (x, y) in [(19, 0), (10, 14), (10, -14), (0, 22), (0, -22)] {
    expect Body(seed).can_be_bitten_at(Spot { x, y }) or Body(seed).blade.cells.is_empty()
    seed.nibble(Spot { x, y })
  }

  Design { ..seed, nut }
}

// It places above Maple in a race.
pub const hauler = Design {
  ribs: [
    Rib { front: 120, back: -100 },
    Rib { front: 90, back: -180 },
    Rib { front: 120, back: -110 },
    Rib { front: 120, back: -150 },
  ],
  tip: Tip { x: 440, y: 120 },
  nut: 150,
}
