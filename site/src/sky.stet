// Everything that has been thrown. The sky is only shown a design at the moment of a toss.
import ./body { Body }
import ./design { Design }
import ./flight { tick_seconds }
import ./wind { Fan, Wind }
import ./toss { Handful, Throw, Toss, flies_by_own_body, is_same_toss }

pub const max_airborne = 48
pub const tosses_kept = 10

// The oldest toss is first.
pub type Sky {
  pub readonly tosses: List<Toss> = [],
  pub readonly thrown: Int = 0,
  pub readonly wind: Wind = Wind(),
}
  claim every method except [toss] { @thrown == old @thrown }
  // Raking may remove a toss, and has claims of its own.
  claim every method except [rake] {
    @tosses.size >= old @tosses.size
      and every i, earlier in old @tosses { is_same_toss(earlier, @tosses[i]) }
  }

pub fn Sky.new() -> Sky { Sky {} }

pub fn Sky.airborne_count(self) -> Int { @tosses.sum(toss => toss.airborne_count()) }

pub fn Sky.has_room_for(self, count: Handful) -> Bool {
  spec in_the_air = @tosses.sum(toss => toss.flights.count(flight => not flight.has_landed))
  claim result == (in_the_air + count <= 48)

  @airborne_count() + count <= max_airborne
}

pub fn Sky.design_of(self, number: Int) -> Design? {
  @tosses.first_where(toss => toss.number == number)?.body.design
}

pub fn Sky.is_still(self) -> Bool {
  @wind.is_calm() and @tosses.all(toss => toss.flights.all(flight => flight.is_over()))
}

// Does nothing if the air is too full.
pub fn Sky.toss(edit self, seed: Design, throw: Throw) {
  claim every i, earlier in old @tosses { identical(@tosses[i], earlier) }
  claim if old @has_room_for(throw.count) {
    @tosses.size == old @tosses.size + 1 and identical(@tosses[old @tosses.size].body, Body(seed))
  } else {
    identical(self, old self)
  }

  claim if old @has_room_for(throw.count) {
    @thrown == old @thrown + 1 and @tosses[old @tosses.size].number == @thrown
  }

  if not @has_room_for(throw.count) { return }
  @thrown += 1
  @tosses.push(Toss(@thrown, seed, throw))
}

pub fn Sky.gust(edit self) {
  claim identical(@tosses, old @tosses)

  @wind.gust()
}

pub fn Sky.tick(edit self, fan: Fan?) {
  claim @tosses.size == old @tosses.size
  claim every i, earlier in old @tosses { flies_by_own_body(earlier, @tosses[i], @wind) }

  @wind.advance(fan, tick_seconds)
  for edit toss in @tosses { toss.tick(@wind) }
}

// Clears away the old tosses whose seeds have all landed.
pub fn Sky.rake(edit self) {
  claim every toss in @tosses {
    any earlier in old @tosses { identical(toss, earlier) }
  }

  claim every earlier in old @tosses {
    has_landed = every flight in earlier.flights { flight.has_landed }
    may_go = has_landed and earlier.number <= @thrown - 10
    may_go or any toss in @tosses { identical(toss, earlier) }
  }

  oldest_kept = @thrown - tosses_kept + 1
  @tosses.retain(toss => toss.number >= oldest_kept or toss.airborne_count() > 0)
}
