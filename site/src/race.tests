import ./presets { Preset }
import ./helpers/designs { bare_nut }
import ./helpers/races { figures_alone, race_of }

fn results_of(designs: [Design]) -> List<Standing> {
  var race = race_of(designs)
  while not race.is_still() {
    expect (race.results() is none) == (race.airborne_count() > 0)
    race.tick()
  }

  race.results() else panic("a race that's still has ended")
}

test "a design has the figures that it has alone, whatever its rivals and its lane" {
  presets: List<Preset> = each(
    [Preset.maple, Preset.ash, Preset.flake, Preset.dart],
    [Preset.dart, Preset.maple],
    [Preset.flake, Preset.lace, Preset.dart],
  )

  results = results_of(presets.map(preset => preset.design()))
  expect results.size == presets.size
  for row in results {
    design = presets[row.finisher.lane].design()
    expect row.finisher.design == design and row.finisher.figures == figures_alone(design)
  }
}

test "nuts whose distances differ by less than is shown share a place" {
  results = results_of([bare_nut(150), bare_nut(96), bare_nut(99), bare_nut(5)])
  expect results.map(row => (row.place, row.finisher.design.nut))
    == [(1, 5), (2, 99), (2, 96), (4, 150)]
}

test "identical designs run once, and a race takes two that differ" {
  (lace, dart) = (Preset.lace.design(), Preset.dart.design())
  twin = Design { ..lace, holes: lace.holes.reversed() }
  expect race_of([lace, dart, twin, dart]).lanes.map(lane => lane.entrant.body.design)
    == [lace, dart]
  expect race_of([lace, twin]) fails TooFewDesigns {}
  expect race_of([lace]) fails TooFewDesigns {}
  expect race_of([]) fails TooFewDesigns {}
}
