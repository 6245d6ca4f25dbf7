// The hand that holds the next seeds, which can be carried about and flicked. It's in meters.
import vectors { vec2 }
import ./geometry { Flat }

pub const home = vec2(0.2, 2.7)
pub const radius = 0.24
pub const lob = vec2(0.0, 1.6)

const lowest = 0.6
const fastest_throw = 6.0

// A press that strays less than this is a click.
const click_slack = 0.03

// The hand's velocity is an average over about this many seconds.
const smoothing = 0.04

// `time` is when it last moved, in seconds, and `grip` is where it is from the pointer.
pub type Hand {
  pub readonly at: Flat = home,
  pub readonly has_strayed: Bool = false,
  velocity: Flat = vec2(0.0, 0.0),
  grip: Flat,
  time: F64,
}

pub fn is_in_reach(pointer: Flat) -> Bool { (pointer - home).length() <= radius }

pub fn Hand.new(pointer: Flat, time: F64) -> Hand { Hand { grip: home - pointer, time } }

pub fn Hand.follow(edit self, pointer: Flat, time: F64) {
  to = vec2(pointer.x + @grip.x, max(pointer.y + @grip.y, lowest))
  elapsed = max(time - @time, 0.001)
  @velocity = @velocity.mix((to - @at) / elapsed, 1.0 - (-elapsed / smoothing).exp())
  @has_strayed = @has_strayed or (to - home).length() > click_slack
  @at = to
  @time = time
}

// The velocity that seeds leave with. A flick counts for three times its speed on the screen, so
// that it carries straight on in the usual slow motion.
pub fn Hand.fling(self) -> Flat {
  @velocity.normalize_or_zero() * min(@velocity.length() * 3.0, fastest_throw)
}
