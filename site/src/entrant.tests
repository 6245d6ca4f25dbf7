import ./design { NutWeight, Rib, Spot, Tip }
import ./presets { Preset }
import ./rotation { Fall }
import ./wind { Wind }
import ./helpers/designs { Bites, bare_nut, gnawed }
import ./helpers/races { figures_alone }

test "the presets fly as far as they should" {
  (maple, ash) = (figures_alone(Preset.maple.design()), figures_alone(Preset.ash.design()))
  (flake, dart) = (figures_alone(Preset.flake.design()), figures_alone(Preset.dart.design()))
  expect 550 <= maple.distance <= 800 and maple.percents[0] > 80
  expect 400 <= ash.distance <= 680 and ash.distance < maple.distance
  expect 370 <= flake.distance <= 550 and flake.percents[1] > 70
  expect dart.distance < 100
}

test "a bare nut dives, and all twelve land together" {
  (nut, distance, tenths_aloft) = each((5, 91, 10), (96, 37, 9), (99, 37, 9), (150, 32, 9))
  expect figures_alone(bare_nut(nut)) == Figures {
    distance,
    shortest: distance,
    farthest: distance,
    tenths_aloft,
    percents: [0, 0, 100],
  }
}

// Flies one seed at a time, and writes down its label at each moment.
fn expect_figures_of_a_log(seed: Design) {
  body = Body(seed)
  var meters = List<F64>(), seconds = 0.0, labels = List<Fall>()
  for start in course.starts(body) {
    var flight = Flight(start)
    while flight.motion.position.y > 0.0 {
      flight.tick(body, Wind(breeze: 2.0), :meadow)
      seconds += 1.0 / 1080.0
      if flight.fall() is some(fall) { labels.push(fall) }
    }

    meters.push(flight.motion.position.x)
  }

  meters.sort_with((one, other) => one < other)
  figures = figures_alone(seed)
  expect (F64(figures.distance) / 100.0).is_near(meters.sum() / 12.0, 0.005001)
  expect (F64(figures.shortest) / 100.0).is_near(meters[0], 0.005001)
  expect (F64(figures.farthest) / 100.0).is_near(meters[11], 0.005001)
  expect (F64(figures.tenths_aloft) / 10.0).is_near(seconds / 12.0, 0.05001)
  for i, fall in [Fall.whirl, Fall.flutter, Fall.dive] {
    share = F64(labels.count(label => label == fall)) / F64(labels.size)
    expect F64(figures.percents[i]).is_near(share * 100.0, 0.667)
  }
}

test "any design comes down, with the figures that a log of each seed would give" (
  seed: Design,
  bites: Bites,
) {
  set_time_limit(120s)
  expect_figures_of_a_log(gnawed(seed, bites))
}

// A kept design takes the distance of an entrant that has its holes in any order.
test "the order that holes were bitten in makes no difference to the figures" {
  lace = Preset.lace.design()
  expect figures_alone(Design { ..lace, holes: lace.holes.reversed() }) == figures_alone(lace)
}

// Finish would never end if one of these didn't land.
test "the most extreme designs come down" {
  set_time_limit(120s)
  rib = each(
    Rib { front: 120, back: -180 },
    Rib { front: 10, back: -10 },
    Rib { front: 120, back: 100 },
  )
  tip = Tip { x: each(200, 580), y: each(0, -180) }
  expect figures_alone(Design { ribs: [rib; 4], tip, nut: each(5, 250) }).tenths_aloft < 150
}

test "percents total 100, where plain rounding would give 99 or 101" {
  expect percents_of([1, 1, 1]) == [34, 33, 33]
  expect percents_of([336, 337, 327]) == [33, 34, 33]
  expect percents_of([1, 0, 999]) == [0, 0, 100]
  expect percents_of([0, 1, 2]) == [0, 33, 67]
}
