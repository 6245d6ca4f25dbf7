import vectors { vec2 }
import ./design { Design, Rib, Spot, Tip }
import ./presets { Preset }
import ./sky { Sky }
import ./toss { Throw }
import ./helpers/designs { hauler }
import ./helpers/races { ranked }
import ./helpers/tosses { landed, lob, sky_after }

const stubby = Design { ..Preset.maple.design(), tip: Tip { x: 200, y: -42 }, nut: 40 }

fn met_by(toss: Toss) -> List<Challenge> { Challenge.all.filter(it => it.is_met_by([toss], [])) }

test "the page's opening toss meets no challenge" {
  expect met_by(landed(Preset.maple.design(), 6, 1)).is_empty()
}

test "each challenge of design can be met" {
  maple = Preset.maple.design()
  cut = List.filled_by(10, i => Spot { x: 240, y: i * 20 - 135 })
  (challenge, seed) = each(
    (Challenge.mixed_bag, Design { ..Preset.dart.design(), nut: 40 }),
    (Challenge.moth_eaten, Design { ..maple, holes: cut }),
    (Challenge.dizzy, Design { ..stubby, nut: 120 }),
    (Challenge.butterfly, Design { ..Preset.flake.design(), nut: 60 }),
    (Challenge.thistledown, stubby),
  )

  expect [1, 2, 3, 4].any(luck => challenge.is_met_by([landed(seed, 6, luck)], []))
}

test "a seed that's kept up by wind makes a juggler once it lands, and isn't thistledown" {
  var sky = Sky()
  sky.toss(Preset.maple.design(), lob(1, 1))
  for second in 0..20 {
    if 1 <= second <= 4 { sky.gust() }
    if second == 9 { expect met_by(sky.tosses[0]).is_empty() }
    for _ in 0..1080 { sky.tick(none) }
  }

  expect met_by(sky.tosses[0]) == [:juggler]
}

test "a seed that was carried higher isn't thistledown" {
  sky = sky_after(12 * 1080, stubby, Throw { ..lob(6, 1), from: vec2(0.2, 4.0) })
  expect sky.tosses[0].longest_seconds() > 5.0 and not met_by(sky.tosses[0]).has(:thistledown)
}

test "a whirl is dizzy just when the close-up shows 30.0 turns a second or more" {
  var shown = Set<Text>()
  for nut in 47..=49 {
    for y in -46..=-38 {
      toss = landed(Design { ..stubby, nut, tip: Tip { x: 200, y } }, 1, 1)
      spin = toss.flights[0].meter.reading().spin.abs().to_fixed(1)
      expect (spin, met_by(toss).has(:dizzy)) == (spin, spin >= "30.0")
      shown.add(spin)
    }
  }

  expect shown.has("29.9") and shown.has("30.0")
}

fn met_in_race(runs: [(Design, Int)]) -> List<Challenge> {
  Challenge.all.filter(it => it.is_met_by([], ranked(runs)))
}

test "a heavy hauler has a nut of 150 mg and a better place than the maple, and needn't win" {
  (maple, ash, lace) = (Preset.maple.design(), Preset.ash.design(), Preset.lace.design())
  expect met_in_race([(maple, 717), (hauler, 718)]) == [:heavy_hauler]
  expect met_in_race([(ash, 900), (hauler, 718), (maple, 717)]) == [:heavy_hauler]
  expect met_in_race([(maple, 717), (hauler, 717)]).is_empty()
  expect met_in_race([(maple, 717), (Design { ..hauler, nut: 149 }, 800), (hauler, 600)]).is_empty()
  expect met_in_race([(lace, 704), (Design { ..maple, nut: 96 }, 700), (hauler, 800)]).is_empty()
}
