// Things to try for. Each is judged by seeds that have landed.
import json { Json }
import ./design { are_alike }
import ./flight { Flight }
import ./hand
import ./presets { Preset }
import ./rotation { Fall }
import ./standings { Standing }
import ./toss { Toss }

pub table Challenge | title: Str     | goal: Str {
  mixed_bag         | "Mixed bag"    | "Land a whirl, a flutter and a dive from one toss."
  moth_eaten        | "Moth-eaten"   | "Land a whirl with half of the wing nibbled away."
  dizzy             | "Dizzy"        | "Land a whirl that spins 30 times a second."
  butterfly         | "Butterfly"    | "Make a whole handful flutter, with a nut of 60 mg or more."
  juggler           | "Juggler"      | "Fan a seed to keep it up for 8 seconds of flight."
  thistledown       | "Thistledown"  | "Stay up for 4.5 seconds from a plain toss, with no wind."
  heavy_hauler      | "Heavy hauler" | "Place above Maple in a race, with a nut of 150 mg or more."
}

pub Challenge is Json

pub fn Challenge.is_met_by(self, toss: Toss) -> Bool {
  match self {
    :mixed_bag => Fall.all.all(fall => any_landed(toss, flight => flight.fall() == fall))
    :moth_eaten => toss.body.blade.share_eaten() >= 0.5 and any_landed(toss, is_whirl)
    :dizzy => any_landed(toss, flight => is_whirl(flight) and flight.shown_spin() >= 30.0)
    :butterfly => toss.body.design.nut >= 60 and has_whole_handful_fluttered(toss)
    :juggler => any_landed(toss, flight => flight.has_felt_wind and flight.seconds() >= 8.0)
    :thistledown => is_plain(toss)
      and any_landed(toss, flight => not flight.has_felt_wind and flight.seconds() >= 4.5)
    :heavy_hauler => false
  }
}

pub fn Challenge.is_met_in_race(self, results: [Standing]) -> Bool {
  spec has_heavy_beaten_maple = any heavy in results {
    heavy.finisher.design.nut >= 150 and any beaten in results {
      heavy.place < beaten.place and are_alike(beaten.finisher.design, Preset.maple.design())
    }
  }

  claim result == (self == :heavy_hauler and has_heavy_beaten_maple)

  self == :heavy_hauler and results.any(maple => {
    are_alike(maple.finisher.design, Preset.maple.design())
      and results.any(row => row.finisher.design.nut >= 150 and row.place < maple.place)
  })
}

fn any_landed(toss: Toss, is_wanted: fn(Flight) -> Bool) -> Bool {
  toss.flights.any(flight => flight.has_landed and is_wanted(flight))
}

fn is_whirl(flight: Flight) -> Bool { flight.fall() == :whirl }

fn is_plain(toss: Toss) -> Bool {
  toss.throw.from == hand.home and toss.throw.velocity == hand.lob
}

fn has_whole_handful_fluttered(toss: Toss) -> Bool {
  toss.flights.size > 1 and toss.airborne_count() == 0 and toss.count(:flutter) == toss.flights.size
}
