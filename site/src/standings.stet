// The order of a race's results.
import ./design { Design, are_alike }
import ./entrant { Figures }

// The first lane is 0.
pub data Finisher { lane: Int, name: Text, design: Design, figures: Figures }

pub data Standing { place: Int, finisher: Finisher }

pub fn rank(finishers: [Finisher]) -> List<Standing> {
  claim is_permutation(result.map(row => row.finisher), finishers)
  claim is_ranked(result)

  // Nobody is placed behind a design that they matched or beat, or level with one that they beat.
  claim every one in result {
    every other in result {
      (one.place < other.place) == (one.finisher.figures.distance > other.finisher.figures.distance)
    }
  }

  in_order = finishers.sorted_by(it => (-it.figures.distance, -it.design.nut))
  in_order.map(finisher => Standing {
    place: 1 + finishers.count(other => other.figures.distance > finisher.figures.distance),
    finisher,
  })
}

// How far `seed` went, wherever it was picked from.
pub fn distance_in(rows: [Standing], seed: Design) -> Int? {
  claim (result is none) == every row in rows { not are_alike(row.finisher.design, seed) }
  claim if result is some(distance) {
    any row in rows {
      are_alike(row.finisher.design, seed) and row.finisher.figures.distance == distance
    }
  }

  row = try rows.first_where(row => are_alike(row.finisher.design, seed))
  row.finisher.figures.distance
}

pub spec fn is_ranked(rows: [Standing]) -> Bool {
  every later, row in rows {
    row.place
        == 1 + rows
          .map(it => it.finisher)
          .count(other => other.figures.distance > row.finisher.figures.distance)
      and every earlier in 0..later { may_precede(rows[earlier].finisher, row.finisher) }
  }
}

spec fn may_precede(one: Finisher, other: Finisher) -> Bool {
  one.figures.distance > other.figures.distance
    or (one.figures.distance == other.figures.distance and one.design.nut >= other.design.nut)
}
