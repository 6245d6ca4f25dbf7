// Races that are run or made up away from the page.
import ../design { Design }
import ../entrant { Entrant, Figures }
import ../race { Entry, Race }
import ../standings { Finisher, Standing, rank }

pub fn race_of(designs: [Design]) -> Race {
  Race(designs.map(design => Entry { name: "{design.nut} mg", design }))
}

// No seed takes anything like half a minute.
pub fn figures_alone(seed: Design) -> Figures {
  var entrant = Entrant(seed)
  for _ in 0..30 * 1080 {
    if entrant.figures is some(figures) { return figures }
    entrant.tick()
  }

  panic("a seed is still in the air")
}

// Each design comes with its distance in centimeters.
pub fn ranked(runs: [(Design, Int)]) -> List<Standing> {
  rank(List.filled_by(runs.size, lane => {
    (design, distance) = runs[lane]
    figures = Figures {
      distance,
      shortest: 0,
      farthest: 999,
      tenths_aloft: 9,
      percents: [0, 0, 100],
    }

    Finisher { lane, name: "Kept", design, figures }
  }))
}
