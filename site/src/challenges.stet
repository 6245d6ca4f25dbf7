// Things to try for. Each is judged by seeds that have landed.
import json { Json }
import ./design { are_alike }
import ./flight { Flight }
import ./hand
import ./presets { Preset }
import ./rotation { Fall }
import ./standings { Standing }
import ./toss { Toss }

pub table Challenge | title: Str     | goal: Str {
  mixed_bag         | "Mixed bag"    | "Land a whirl, a flutter and a dive from one toss."
  moth_eaten        | "Moth-eaten"   | "Land a whirl with half of the wing nibbled away."
  dizzy             | "Dizzy"        | "Land a whirl that spins 30 times a second."
  butterfly         | "Butterfly"    | "Make a whole handful flutter, with a nut of 60 mg or more."
  juggler           | "Juggler"      | "Fan a seed to keep it up for 8 seconds of flight."
  thistledown       | "Thistledown"  | "Stay up for 4.5 seconds from a plain toss, with no wind."
  heavy_hauler      | "Heavy hauler" | "Place above Maple in a race, with a nut of 150 mg or more."
}

pub Challenge is Json

// `results` are those of the latest race, and are empty until it has ended.
pub fn Challenge.is_met_by(self, tosses: [Toss], results: [Standing]) -> Bool {
  spec has_heavy_beaten_maple = any heavy in results {
    heavy.finisher.design.nut >= 150 and any beaten in results {
      heavy.place < beaten.place and are_alike(beaten.finisher.design, Preset.maple.design())
    }
  }

  claim if self == :heavy_hauler { result == has_heavy_beaten_maple }

  match self {
    :mixed_bag => tosses.any(is_mixed_bag)
    :moth_eaten => tosses.any(is_moth_eaten)
    :dizzy => tosses.any(is_dizzy)
    :butterfly => tosses.any(is_butterfly)
    :juggler => tosses.any(is_juggled)
    :thistledown => tosses.any(is_thistledown)
    :heavy_hauler => has_heavy_hauler(results)
  }
}

pub proof fn race_meets_no_other(challenge: Challenge, tosses: [Toss], results: [Standing]) {
  claim challenge == :heavy_hauler
    or challenge.is_met_by(tosses, results) == challenge.is_met_by(tosses, [])
}

fn is_mixed_bag(toss: Toss) -> Bool {
  Fall.all.all(fall => any_landed(toss, flight => flight.fall() == fall))
}

fn is_moth_eaten(toss: Toss) -> Bool {
  toss.body.blade.share_eaten() >= 0.5 and any_landed(toss, is_whirl)
}

fn is_dizzy(toss: Toss) -> Bool {
  any_landed(toss, flight => is_whirl(flight) and flight.shown_spin() >= 30.0)
}

fn is_butterfly(toss: Toss) -> Bool {
  toss.body.design.nut >= 60
    and toss.flights.size > 1
    and toss.airborne_count() == 0
    and toss.count(:flutter) == toss.flights.size
}

fn is_juggled(toss: Toss) -> Bool {
  any_landed(toss, flight => flight.has_felt_wind and flight.seconds() >= 8.0)
}

fn is_thistledown(toss: Toss) -> Bool {
  is_plain = toss.throw.from == hand.home and toss.throw.velocity == hand.lob
  is_plain and any_landed(toss, flight => not flight.has_felt_wind and flight.seconds() >= 4.5)
}

fn has_heavy_hauler(results: [Standing]) -> Bool {
  results.any(maple => {
    are_alike(maple.finisher.design, Preset.maple.design())
      and results.any(row => row.finisher.design.nut >= 150 and row.place < maple.place)
  })
}

fn any_landed(toss: Toss, is_wanted: fn(Flight) -> Bool) -> Bool {
  toss.flights.any(flight => flight.has_landed and is_wanted(flight))
}

fn is_whirl(flight: Flight) -> Bool { flight.fall() == :whirl }
