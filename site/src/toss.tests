import ./presets { Preset }
import ./helpers/tosses { lob }

test "the featured seed is in the air until the last one lands" {
  var thrown = Toss(1, Preset.dart.design(), lob(6, 1)), ticks = 0
  while thrown.airborne_count() > 0 {
    expect not thrown.featured().has_landed
    thrown.tick(Wind())
    ticks += 1
  }

  expect thrown.featured().ticks == ticks
}

test "no seed leaves the hand turning fast enough to whirl or flutter" (seed: Design, luck: u8) {
  thrown = Toss(1, seed, lob(12, luck))
  for flight in thrown.flights {
    expect flight.motion.spin(thrown.body).length() / 6.283 < 1.5
    expect flight.fall() is none
  }
}
