// The air's own movement: a steady breeze, puffs from the fan, and gusts that lift everything. It's
// in meters and seconds, and is the same at every depth.
import math { pi }
import vectors { vec2 }
import ./geometry { Flat }

const fan_speed = 3.2
const seconds_between_puffs = 0.018
pub const puff_life = 0.34
pub const puff_radius = 0.45

const gust_speed = 3.4
pub const gust_life = 0.8

// `lean` is how far its draft goes to the right for each meter that it goes up.
pub data Fan { at: Flat, lean: F64 = 0.0 }

pub data Puff { number: Int, at: Flat, velocity: Flat, age: F64 = 0.0 }

// `breeze` blows to the right.
pub type Wind {
  breeze: F64,
  pub readonly puffs: List<Puff> = [],
  pub readonly gust_left: F64 = 0.0,
  puffs_made: Int = 0,
}

pub fn Wind.new(breeze: F64 = 0.0) -> Wind { Wind { breeze } }

// Sweeping a fan sideways tips its draft that way, and raising it sets the draft upright again.
pub fn Fan.move_to(edit self, to: Flat) {
  step = to - @at
  @lean = (@lean * (-4.0 * step.length()).exp() + 3.0 * step.x).clamp(-0.7, 0.7)
  @at = to
}

pub fn Fan.straighten(edit self, seconds: F64) { @lean *= (-3.0 * seconds).exp() }

pub fn Wind.is_calm(self) -> Bool { @breeze == 0.0 and @puffs.is_empty() and @gust_left == 0.0 }

// A gust that's dying down builds again from the strength that it has.
pub fn Wind.gust(edit self) { @gust_left = max(@gust_left, gust_life - @gust_left) }

// This swells from 0 to 1 and back.
pub fn Wind.gust_strength(self) -> F64 { (pi * @gust_left / gust_life).sin() }

pub fn Wind.advance(edit self, fan: Fan?, seconds: F64) {
  @gust_left = max(@gust_left - seconds, 0.0)
  for edit puff in @puffs {
    puff.at += puff.velocity * seconds
    puff.age += seconds
  }

  @puffs.retain(puff => puff.age < puff_life)
  if fan is some(held) and (@puffs.last()?.age else puff_life) >= seconds_between_puffs {
    @puffs_made += 1
    velocity = vec2(held.lean, 1.0).normalize_or_zero() * fan_speed
    @puffs.push(Puff { number: @puffs_made, at: held.at, velocity })
  }
}

// Puffs that overlap are averaged, so a draft is never faster than the fan.
pub fn Wind.velocity_at(self, place: Flat) -> Flat {
  var total = vec2(0.0, 0.0), weights = 0.0
  for puff in @puffs {
    nearness = 1.0 - (place - puff.at).length_squared() / (puff_radius * puff_radius)
    if nearness <= 0.0 { continue }
    weight = nearness * nearness * (1.0 - puff.age / puff_life)
    total += puff.velocity * weight
    weights += weight
  }

  total / max(weights, 1.0) + vec2(@breeze, gust_speed * @gust_strength())
}
