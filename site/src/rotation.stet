// Measures how a seed has been turning, and names its fall from that alone. Nothing here can see
// the seed's design.
import math { tau }
import ./geometry { Vector }

pub table Fall | label: Str {
  whirl        | "Whirl"
  flutter      | "Flutter"
  dive         | "Dive"
}

// Each of these is an average that favors the last moments.
pub data Rotation {
  // The turns a second that the wing sweeps around the vertical. Its sign says which way.
  spin: F64 = 0.0,

  // The turns a second about level axes, whether it's rolling over or rocking to and fro.
  tumble: F64 = 0.0,

  // How far the wing has swung up behind the nut, from 0 when it's level to 1 when it's upright.
  tilt: F64 = 0.0,
}

Rotation is vector

// An old reading counts for about a third as much after this many seconds.
const memory = 0.4

const least_turning = 1.5
const nosedive_tilt = 0.7
const whirl_margin = 1.5

pub fn Rotation.fall(self) -> Fall {
  spec is_steady_spin = @spin.abs() >= 1.5 and @spin.abs() >= 1.5 * @tumble
  claim (result == :whirl) == (@tilt < 0.7 and is_steady_spin)
  claim (result == :flutter) == (@tilt < 0.7 and not is_steady_spin and @tumble >= 1.5)

  // Nobody is told that a seed whirled or fluttered when it hardly turned.
  claim if @spin.abs() < 1.0 and @tumble < 1.0 { result == :dive }

  // Nor that a seed did anything but whirl when it spun flat and fast, in either direction.
  claim if @spin.abs() >= 5.0 and 0.0 <= @tumble <= 1.0 and @tilt <= 0.5 { result == :whirl }

  if @tilt < nosedive_tilt {
    if @spin.abs() >= least_turning and @spin.abs() >= whirl_margin * @tumble { return :whirl }
    if @tumble >= least_turning { return :flutter }
  }

  :dive
}

pub fn Rotation.tilt_degrees(self) -> Int {
  @tilt.clamp(-1.0, 1.0).asin().to_degrees().round().to_int_clamped()
}

// `weight` is how much of the average has been filled, so that a short flight isn't diluted.
pub type Meter { total: Rotation = Rotation {}, weight: F64 = 0.0 }

pub fn Meter.new() -> Meter { Meter {} }

// `spin` is an angular velocity, and `wing` is the unit vector from the nut along the wing.
pub fn Meter.measure(edit self, spin: Vector, wing: Vector, seconds: F64) {
  // Rolling about its own length, as a drill does, doesn't carry a wing around.
  swing = spin - wing * spin.dot(wing)

  // This is how fast the wing's shadow turns. A wing that's nearly upright could whip that around
  // with the least wobble, so past 45° it counts for less and less.
  sweep = swing.y / max(wing.xz().length_squared(), 0.5)
  now = Rotation { spin: sweep / tau, tumble: spin.xz().length() / tau, tilt: wing.y }
  share = seconds / memory
  @total += (now - @total) * share
  @weight += (1.0 - @weight) * share
}

pub fn Meter.reading(self) -> Rotation {
  if @weight > 0.0 { @total / @weight } else { Rotation {} }
}
