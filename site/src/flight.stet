// One thrown seed, from the hand to the ground.
import ./air { Push }
import ./body { Body }
import ./geometry { Vector }
import ./glancing
import ./motion { Motion, carried }
import ./rotation { Fall, Meter }
import ./trees
import ./wind { Wind }

// Each of the page's speeds then takes a whole number of ticks in a frame of a 60 Hz screen.
pub const tick_seconds = 1.0 / 1080.0

const ticks_per_mark = 4
pub const ribbon_marks = 300

// A seed has to be watched for this long before its fall is named.
const watching_ticks = 216

// After a knock, all but the boughs bend aside for this long, so a seed can't lodge in a fork.
pub const bending_ticks = 130

// A meadow has no wood to strike.
pub type Setting = trees | meadow

// The two edges of a ribbon at one moment, and what the seed was doing then.
pub data Mark { inner: Vector, outer: Vector, fall: Fall? }

pub data Knock { at: Vector, tick: Int }

pub type Flight {
  pub readonly motion: Motion,
  pub readonly meter: Meter = Meter(),
  pub readonly ticks: Int = 0,
  pub readonly has_landed: Bool = false,
  pub readonly has_felt_wind: Bool = false,
  pub readonly last_knock: Knock? = none,
  pub readonly ribbon: Deque<Mark> = Deque(),
}
  claim every pub method { stays_as_landed(old self, self) }

// A seed that has landed keeps its label, its readings, its time and its place.
pub spec fn stays_as_landed(earlier: Flight, later: Flight) -> Bool {
  not earlier.has_landed
    or (later.has_landed
      and later.fall() == earlier.fall()
      and identical(later.meter, earlier.meter)
      and later.ticks == earlier.ticks
      and identical(later.seconds(), earlier.seconds())
      and identical(later.motion, earlier.motion)
      and later.has_felt_wind == earlier.has_felt_wind)
}

pub fn Flight.new(motion: Motion) -> Flight { Flight { motion } }

// The time in the air, to the tenth of a second that the page shows and challenges are judged by.
pub fn Flight.seconds(self) -> F64 { (F64(@ticks) * tick_seconds * 10.0).round() / 10.0 }

// The turns a second, likewise to a tenth.
pub fn Flight.shown_spin(self) -> F64 { @meter.reading().spin.abs().round_to(1) }

// What the seed is doing now, or what it was doing when it landed.
pub fn Flight.fall(self) -> Fall? {
  claim if result is some(fall) { fall == @meter.reading().fall() }
  claim (result is none) == (not @has_landed and @ticks < 216)

  if @has_landed or @ticks >= watching_ticks { @meter.reading().fall() } else { none }
}

pub fn Flight.is_over(self) -> Bool { @has_landed and @ribbon.is_empty() }

pub fn Flight.fresh_knock(self) -> Knock? {
  knock = try @last_knock
  if @has_landed or @ticks - knock.tick >= bending_ticks { none } else { knock }
}

pub fn Flight.tick(edit self, body: Body, wind: Wind, setting: Setting) {
  claim flies_a_tick(old self, self, body, wind, setting)
  claim keeps_its_marks(old self, self)

  if @has_landed {
    _ = @ribbon.pop_front()
    return
  }

  draft = @draft(wind)
  if draft.length_squared() > 0.0 { @has_felt_wind = true }
  @motion.advance(body, draft, tick_seconds)
  @meter.measure(@motion.spin(body), @motion.axes.x, tick_seconds)
  @ticks += 1
  if @ticks % ticks_per_mark == 0 {
    if setting == :trees { @meet_twigs(body) }
    @extend_ribbon(body)
  }

  prove keeps_its_marks(old self, self)
  if setting == :trees { @meet_boughs(body) }
  @has_landed = @motion.position.y <= 0.0
}

// A seed in the air goes where the forces on `body` carry it, and that movement is what's measured.
// Only wood that it touches can change its speed or spin besides, and only the ground stops it.
pub spec fn flies_a_tick(
  earlier: Flight,
  later: Flight,
  body: Body,
  wind: Wind,
  setting: Setting,
) -> Bool {
  if earlier.has_landed { return true }
  moved = carried(earlier.motion, body, earlier.draft(wind), tick_seconds)
  has_struck_twig = later.last_knock?.tick == later.ticks
  is_in_the_open = setting == :meadow
    or (glancing.is_spine_clear_of(trees.twigs, body, moved)
      and glancing.is_clear_of(trees.boughs, body, moved.position))

  later.ticks == earlier.ticks + 1
    and identical(later.motion.position, moved.position)
    and identical(later.motion.axes, moved.axes)
    and ((has_struck_twig and not is_in_the_open) or identical(later.motion, moved))
    and identical(later.meter, after_measuring(earlier.meter, moved, body))
    and later.has_landed == (moved.position.y <= 0.0)
}

// A ribbon loses only its oldest mark, as it fades or when it's full. The rest stay as traced.
spec fn keeps_its_marks(earlier: Flight, later: Flight) -> Bool {
  is_full = later.ticks % 4 == 0 and earlier.ribbon.size >= 300
  lost = if earlier.has_landed or is_full { 1 } else { 0 }
  later.ribbon.size >= earlier.ribbon.size - lost and every i in lost..earlier.ribbon.size {
    identical(later.ribbon[i - lost], earlier.ribbon[i])
  }
}

// This is for claims, which can't call a function that edits.
fn after_measuring(take meter: Meter, moved: Motion, body: Body) -> Meter {
  meter.measure(moved.spin(body), moved.axes.x, tick_seconds)
  meter
}

// The air's push on each strip at this moment.
pub fn Flight.pushes(self, body: Body, wind: Wind) -> List<Push> {
  claim result.size == if @has_landed { 0 } else { body.strips.size }
  claim every i, push in result {
    identical(push, air.push_on(body.strips[i], @motion.airflow(body, @draft(wind))))
  }

  if @has_landed { return [] }
  flow = @motion.airflow(body, @draft(wind))
  body.strips.map(strip => air.push_on(strip, flow))
}

fn Flight.draft(self, wind: Wind) -> Vector {
  Vector.of(wind.velocity_at(@motion.position.xy()), 0.0)
}

// Only a knock, which is noted, has changed the seed's speed and spin.
spec fn is_knocked(earlier: Flight, later: Flight) -> Bool {
  later.last_knock?.tick == later.ticks
    and identical(later.motion.position, earlier.motion.position)
    and identical(later.motion.axes, earlier.motion.axes)
    and identical(later, Flight { ..earlier, motion: later.motion, last_knock: later.last_knock })
}

fn Flight.meet_twigs(edit self, body: Body) {
  claim identical(self, old self)
    or (is_knocked(old self, self)
      and not glancing.is_spine_clear_of(trees.twigs, body, old @motion))

  if @fresh_knock() is not none { return }
  at = glancing.glance_off(trees.twigs, body, edit @motion) else return
  @last_knock = Knock { at, tick: @ticks }
}

fn Flight.meet_boughs(edit self, body: Body) {
  claim identical(self, old self)
    or (is_knocked(old self, self)
      and not glancing.is_clear_of(trees.boughs, body, old @motion.position))

  at = glancing.bounce_off(trees.boughs, body, edit @motion) else return
  @last_knock = Knock { at, tick: @ticks }
}

fn Flight.extend_ribbon(edit self, body: Body) {
  claim @ribbon.size > 0 and @ribbon[@ribbon.size - 1].fall == @fall()

  inner = glancing.seen_at(@motion, body.far_end() * 0.4)
  outer = glancing.seen_at(@motion, body.far_end() * 0.62)
  @ribbon.push_back(Mark { inner, outer, fall: @fall() })
  if @ribbon.size > ribbon_marks { _ = @ribbon.pop_front() }
}
