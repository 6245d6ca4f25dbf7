import ./presets { Preset }
import ./sky { Sky }
import ./toss { Throw }
import ./helpers/tosses { flicked, lob }

// The scene on a phone that's 390 pixels wide. It shows 1.55 m to each side, and 3.35 m up.
const phone = Camera(vec2(390.0, 460.0))

test "an arrowhead is at the nearest point of the edge, and points outward" {
  (from, at, outward) = each(
    (vec2(-2.0, 1.475), vec2(0.0, 230.0), vec2(-1.0, 0.0)),
    (vec2(2.0, 1.475), vec2(390.0, 230.0), vec2(1.0, 0.0)),
    (vec2(0.0, 4.0), vec2(195.0, 0.0), vec2(0.0, -1.0)),
    (vec2(-2.0, 9.0), vec2(0.0, 0.0), vec2(-1.0, -1.0)),
    (vec2(9.0, 4.0), vec2(390.0, 0.0), vec2(1.0, -1.0)),
  )

  [found] = arrowheads_of([Toss(1, Preset.dart.design(), Throw { ..lob(1, 1), from })], phone)
    else panic("the seed should be marked once")

  // A seed leaves the hand up to 9 cm from its middle.
  expect (found.at - at).length() < 11.0 and found.outward == outward and found.fall is none
}

test "a plain toss of maples is never marked" {
  var sky = Sky()
  sky.toss(Preset.maple.design(), lob(6, 1))
  while not sky.is_still() {
    expect arrowheads_of(sky.tosses, Camera(vec2(929.0, 727.0))).is_empty()
    sky.tick(none)
  }
}

test "an earlier toss's seeds are marked until they land, and the latest's after that too" {
  var sky = flicked(vec2(-6.0, 0.0), 648)
  sky.toss(Preset.maple.design(), lob(1, 2))
  expect arrowheads_of(sky.tosses, phone).size == 2
  for _ in 0..3000 { sky.tick(none) }
  expect arrowheads_of(sky.tosses, phone).is_empty()

  // Three of the darts lie out of view, at 3.1 m, 2.6 m and 1.75 m.
  expect arrowheads_of(sky.tosses[..1], phone).size == 3
}
