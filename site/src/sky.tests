import vectors { vec2 }
import ./design { Rib, Tip }
import ./geometry { Flat }
import ./presets { Preset }
import ./rotation { Fall }
import ./helpers/tosses { landed, lob }

fn Sky.run(edit self, seconds: Int) {
  for _ in 0..seconds * 1080 { @tick(none) }
}

test "most maples whirl, most flakes flutter and most darts dive" {
  (preset, fall) = each(
    (Preset.maple, Fall.whirl),
    (Preset.ash, Fall.whirl),
    (Preset.lace, Fall.whirl),
    (Preset.flake, Fall.flutter),
    (Preset.dart, Fall.dive),
  )

  expect [1, 2, 3].sum(luck => landed(preset.design(), 12, luck).count(fall)) >= 27
}

test "some of a handful strike twigs, and some get through untouched" {
  struck =
    landed(Preset.maple.design(), 12, 1).flights.count(flight => flight.last_knock is not none)
  expect 0 < struck < 12
}

test "a seed of any design reaches the ground and has its fall named" (seed: Design, luck: u8) {
  flight = landed(seed, 1, luck).flights[0]
  expect flight.is_over() and flight.fall() is not none
  expect flight.motion.position.length() < 20.0 and flight.motion.velocity.length() < 8.0
}

test "throwing another design leaves the first seeds' flights just as they'd have been" {
  var seed = Preset.maple.design(), sky = Sky()
  sky.toss(seed, lob(3, 7))
  sky.run(1)
  seed.nut = 250
  sky.toss(seed, lob(3, 8))
  sky.run(14)
  expect sky.tosses[0] == landed(Preset.maple.design(), 3, 7)
}

test "the air holds 48 seeds" {
  var sky = Sky()
  for luck in 0..5 { sky.toss(Preset.maple.design(), lob(12, luck)) }
  expect sky.tosses.size == 4 and sky.airborne_count() == 48
}

test "raking keeps the last ten tosses, and older ones until they land" {
  var sky = Sky()
  for luck in 0..12 { sky.toss(Preset.dart.design(), lob(1, luck)) }
  sky.rake()
  expect sky.tosses.size == 12
  sky.run(5)
  sky.rake()
  expect sky.tosses.map(toss => toss.number) == [3, 4, 5, 6, 7, 8, 9, 10, 11, 12]
}

// How far a whirling seed moves in a third of a second, with a fan held at `offset` from it.
fn fanned_from(offset: Flat, lean: F64 = 0.0) -> Flat {
  var sky = Sky()
  sky.toss(Preset.maple.design(), lob(1, 1))
  sky.run(2)
  start = sky.tosses[0].flights[0].motion.position.xy()
  for _ in 0..360 { sky.tick(Fan { at: start + offset, lean }) }
  sky.tosses[0].flights[0].motion.position.xy() - start
}

test "a fan lifts a seed from below, and not from above or far away" {
  expect fanned_from(vec2(0.0, -0.3)).y > 0.3
  expect fanned_from(each(vec2(0.0, 0.6), vec2(1.0, -0.3))).y < -0.2
}

test "a fan that's swept to one side blows seeds that way" {
  side = each(-1.0, 1.0)
  var fan = Fan { at: vec2(0.0, 1.0) }
  fan.move_to(vec2(side * 0.2, 1.0))
  expect fanned_from(vec2(0.0, -0.2), lean: fan.lean).x * side > 0.05
}

test "a gust lifts seeds and then dies down, and leaves those on the ground alone" {
  var sky = Sky()
  sky.toss(Preset.dart.design(), lob(1, 2))
  sky.run(4)
  sky.toss(Preset.maple.design(), lob(1, 1))
  sky.run(2)
  before = copy sky.tosses
  sky.gust()
  sky.run(1)
  expect sky.wind.is_calm() and sky.tosses[0] == before[0]
  expect sky.tosses[1].flights[0].motion.position.y > before[1].flights[0].motion.position.y + 0.5
}

test "the lightest seeds survive the hardest throw into the strongest wind" {
  rib = each(
    Rib { front: 120, back: -180 },
    Rib { front: 10, back: -10 },
    Rib { front: 40, back: -40 },
  )
  tip = Tip { x: each(200, 580), y: each(0, -180) }
  fan = Fan { at: vec2(0.2, 2.4) }
  var sky = Sky()
  for tick in 0..2000 {
    if tick == 500 {
      sky.toss(
        Design { ribs: [rib; 4], tip, nut: 5 },
        Throw { ..lob(12, 1), velocity: vec2(0.0, -6.0) },
      )
    }

    sky.gust()
    sky.tick(fan)
  }

  sky.run(30)
  expect sky.is_still()
  expect sky.tosses[0].flights.all(flight => flight.motion.velocity.length() < 8.0)
}

// These figures were recorded before there was a meadow. The least change to a flight grows, as the
// seed tumbles and strikes twigs, until it shows here.
test "a handful of each preset lands when and where it always has" {
  (preset, ticks, meters) = each(
    (Preset.maple, 47_053, 2.125300552),
    (Preset.ash, 36_310, 2.812562022),
    (Preset.flake, 32_084, 1.779585082),
    (Preset.dart, 14_786, 3.038998586),
    (Preset.lace, 46_651, 2.257798923),
  )

  flights = landed(preset.design(), 12, 1).flights
  expect flights.sum(flight => flight.ticks) == ticks
  expect flights.sum(flight => flight.motion.position.x).is_near(meters, 1e-9)
}
