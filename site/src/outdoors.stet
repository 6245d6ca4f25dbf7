// The state of the outdoors: which scene shows, how time passes there, and what has been thrown.
import widgets/toasts
import ./flight { Setting, tick_seconds }
import ./geometry { Flat }
import ./hand
import ./sky { Sky }
import ./toss { Handful, Throw }
import ./wind { Fan }
import ./workbench

// A real seed spins too fast to follow, so the page starts in slow motion.
pub table Pace | label: Str  | speed: F64 {
  real         | "Real time" | 1.0
  slow         | "Slow"      | 1.0 / 3.0
  slower       | "Slower"    | 1.0 / 18.0
}

// `ticks_owed` is the part of a tick that has passed but hasn't been run.
data Stopwatch { is_paused: Bool = false, ticks_owed: F64 = 0.0 }

pub var setting = Setting.trees
pub var sky = Sky()
pub var handful: Handful = 6
pub var pace = Pace.slow

// Each scene has its own, so that it goes on as it was left.
var stopwatches = [Stopwatch {}; 2]
pub live is_paused = @stopwatches[Int(@setting)].is_paused

pub fn go_to(chosen: Setting) { @setting = chosen }

pub fn set_handful(count: Handful) { @handful = count }

pub fn set_pace(chosen: Pace) {
  @pace = chosen
  play()
}

pub fn toggle_pause() { @stopwatches[Int(@setting)].is_paused = not @is_paused }

pub fn play() { @stopwatches[Int(@setting)].is_paused = false }

pub fn toss(from: Flat = hand.home, velocity: Flat = hand.lob) {
  go_to(:trees)
  if not @sky.has_room_for(@handful) { say_air_is_full() }
  @sky.toss(workbench.seed, Throw { from, velocity, count: @handful, luck: @sky.thrown + 1 })
  @sky.rake()
  play()
}

pub fn gust() {
  if @setting == :meadow { return }
  @sky.gust()
  play()
}

action say_air_is_full() {
  skip if running

  toasts.show("The air is full. Let some seeds land first.", duration: 3s)
  await sleep(3s)
}

task greet_with_a_toss {
  if not Window.matches_media("(prefers-reduced-motion: reduce)") { toss() }
}

// Returns false if nothing is moving.
pub fn pass_time(seconds: F64, fan: Fan?) -> Bool {
  if @is_paused or (fan is none and @sky.is_still()) { return false }
  for _ in 0..take_ticks(seconds) { @sky.tick(fan) }
  true
}

// How many ticks the scene that shows should run, for this much time on the screen.
pub fn take_ticks(seconds: F64) -> Int {
  owed = @stopwatches[Int(@setting)].ticks_owed + seconds * @pace.speed / tick_seconds
  @stopwatches[Int(@setting)].ticks_owed = owed - owed.round()
  owed.round().to_int_clamped()
}
