// The state of the scene: what has been thrown, and how time passes there.
import widgets/toasts
import ./flight { tick_seconds }
import ./geometry { Flat }
import ./hand
import ./sky { Sky }
import ./toss { Handful, Throw }
import ./wind { Fan }
import ./workbench

// A real seed spins too fast to follow, so the page starts in slow motion.
pub table Pace | label: Str  | speed: F64 {
  real         | "Real time" | 1.0
  slow         | "Slow"      | 1.0 / 3.0
  slower       | "Slower"    | 1.0 / 18.0
}

pub var sky = Sky()
pub var handful: Handful = 6
pub var pace = Pace.slow
pub var is_paused = false

// The part of a tick that has passed but hasn't been run.
var ticks_owed = 0.0

pub fn set_handful(count: Handful) { @handful = count }

pub fn set_pace(chosen: Pace) {
  @pace = chosen
  @is_paused = false
}

pub fn toggle_pause() { @is_paused = not @is_paused }

pub fn toss(from: Flat = hand.home, velocity: Flat = hand.lob) {
  if not @sky.has_room_for(@handful) { say_air_is_full() }
  @sky.toss(workbench.seed, Throw { from, velocity, count: @handful, luck: @sky.thrown + 1 })
  @sky.rake()
  @is_paused = false
}

pub fn gust() {
  @sky.gust()
  @is_paused = false
}

action say_air_is_full() {
  skip if running

  toasts.show("The air is full. Let some seeds land first.", duration: 3s)
  await sleep(3s)
}

task greet_with_a_toss {
  if not Window.matches_media("(prefers-reduced-motion: reduce)") { toss() }
}

// Returns false if nothing is moving.
pub fn pass_time(seconds: F64, fan: Fan?) -> Bool {
  if @is_paused or (fan is none and @sky.is_still()) { return false }
  @ticks_owed += seconds * @pace.speed / tick_seconds
  ticks = @ticks_owed.round()
  @ticks_owed -= ticks
  for _ in 0..ticks.to_int_clamped() { @sky.tick(fan) }
  true
}
