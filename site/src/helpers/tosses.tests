// Tosses that are flown away from the page.
import vectors { vec2 }
import ../design { Design }
import ../geometry { Flat }
import ../presets { Preset }
import ../sky { Sky }
import ../toss { Handful, Throw, Toss }

const usual_place = vec2(0.2, 2.7)

// A throw like the Toss button's. On the page, `luck` is the toss's number.
pub fn lob(count: Handful, luck: Int) -> Throw {
  Throw { from: usual_place, velocity: vec2(0.0, 1.6), count, luck }
}

pub fn sky_after(ticks: Int, seed: Design, throw: Throw) -> Sky {
  var sky = Sky()
  sky.toss(seed, throw)
  for _ in 0..ticks { sky.tick(none) }
  sky
}

pub fn flown_for(seconds: F64, seed: Design, count: Handful, luck: Int) -> Toss {
  sky_after((seconds * 1080.0).round().to_int_clamped(), seed, lob(count, luck)).tosses[0]
}

pub fn landed(seed: Design, count: Handful, luck: Int) -> Toss {
  flown_for(15.0, seed, count, luck)
}

// The sky after a first toss of six darts. They have all landed by 3,000 ticks.
pub fn flicked(velocity: Flat, ticks: Int, from: Flat = usual_place) -> Sky {
  sky_after(ticks, Preset.dart.design(), Throw { from, velocity, count: 6, luck: 1 })
}
