import ./design { RibNumber }

test "the outline passes through every handle" (seed: Design, rib: RibNumber) {
  edges = edges_at(seed, F64(seed.tip.x * (rib + 1)) / 5.0)
  expect edges.front.is_near(F64(seed.ribs[rib].front), 0.01)
  expect edges.back.is_near(F64(seed.ribs[rib].back), 0.01)

  tip = edges_at(seed, F64(seed.tip.x))
  expect tip.front.is_near(F64(seed.tip.y), 0.01) and tip.back.is_near(F64(seed.tip.y), 0.01)
}

test "the wing is never narrower between its ribs than a rib may be" (seed: Design) {
  for x in 0..seed.tip.x * 4 / 5 by 7 {
    edges = edges_at(seed, F64(x))
    expect edges.front - edges.back >= 19.99
  }
}
