// The state of the scene: what has been thrown, and how time passes there.
import vectors { vec2 }
import ./workbench
import ./flight { tick_seconds }
import ./sky { Sky }
import ./toss { Throw }

pub var sky = Sky()

// The part of a tick that has passed but hasn't been run.
var ticks_owed = 0.0

pub fn toss() {
  throw = Throw { from: vec2(0.2, 2.7), velocity: vec2(0.0, 1.6), count: 6, luck: @sky.thrown + 1 }

  @sky.toss(workbench.seed, throw)
  @sky.rake()
}

pub fn pass_time(seconds: F64) {
  @ticks_owed += seconds / 3.0 / tick_seconds
  ticks = @ticks_owed.round()
  @ticks_owed -= ticks
  if @sky.is_still() { return }
  for _ in 0..ticks.to_int_clamped() { @sky.tick() }
}
