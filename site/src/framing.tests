import ./design { Design, Rib, Spot, Tip }
import ./presets { Preset }

const card = vec2(190.0, 136.0)

// The corners of the smallest box round the nut and the smooth outline up to `end`, in pixels.
fn box_round(body: Body, end: Int, size: Flat) -> (Flat, Flat) {
  framing = Framing(body, size)
  radius = body.nut_radius * 1e4
  var points: List<Flat> = [vec2(-1.15, -0.92) * radius, vec2(1.15, 0.92) * radius]
  for x in 0..=end {
    edges = outline.edges_at(body.design, F64(x))
    points.extend([vec2(F64(x), -edges.front), vec2(F64(x), -edges.back)])
  }

  var low = size, high = vec2(0.0, 0.0)
  for point in points {
    low = low.min(framing.nut + point * framing.scale)
    high = high.max(framing.nut + point * framing.scale)
  }

  (low, high)
}

fn expect_to_fill(size: Flat, low: Flat, high: Flat) {
  expect low.x >= 0.0 and low.y >= 0.0 and high.x <= size.x and high.y <= size.y

  // The margins take up to 11% of the smallest seed's picture.
  expect high.x - low.x > 0.89 * size.x or high.y - low.y > 0.89 * size.y
}

test "any whole seed fits its picture, and fills it one way or the other" (seed: Design) {
  size = each(card, vec2(136.0, 92.0))
  (low, high) = box_round(Body(Design { ..seed, holes: [] }), seed.tip.x, size)
  expect_to_fill(size, low, high)
}

test "a wing that bends steeply isn't cut off, at its root or its tip" {
  (edges, tip) = each(
    ([(-92, -125), (0, -20), (0, -20), (0, -127)], Tip { x: 200, y: 0 }),
    ([(0, -20), (0, -20), (0, -20), (0, -156)], Tip { x: 210, y: 110 }),
  )

  var seed = Design { ..Preset.maple.design(), tip, nut: 5 }
  for i, (front, back) in edges { seed.ribs[i] = Rib { front, back } }
  (low, high) = box_round(Body(seed), tip.x, card)
  expect_to_fill(card, low, high)
}

test "a stump is as large as if its wing had ended at the cut" {
  holes = List.filled_by(20, i => Spot { x: 210, y: 60 - 10 * i })
  (low, high) = box_round(Body(Design { ..Preset.maple.design(), holes }), 193, card)
  expect_to_fill(card, low, high)
}
