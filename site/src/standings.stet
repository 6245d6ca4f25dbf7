// The order of a race's results.
import ./design { Design }
import ./entrant { Figures }

// The first lane is 0.
pub data Finisher { lane: Int, name: Text, design: Design, figures: Figures }

pub data Standing { place: Int, finisher: Finisher }

pub fn rank(finishers: [Finisher]) -> List<Standing> {
  in_order = finishers.sorted_by(it => (-it.figures.distance, -it.design.nut))
  in_order.map(finisher => Standing {
    place: 1 + finishers.count(other => other.figures.distance > finisher.figures.distance),
    finisher,
  })
}
