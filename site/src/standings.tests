import ./design { NutWeight }
import ./presets { Preset }
import ./helpers/races { ranked }

fn places_and_lanes(runs: [(NutWeight, Int)]) -> List<(Int, Int)> {
  rows = ranked(runs.map(((nut, distance)) => (Design { ..Preset.maple.design(), nut }, distance)))
  rows.map(row => (row.place, row.finisher.lane))
}

test "the farthest is first, and a tie shares a place with the heavier nut listed first" {
  expect places_and_lanes([(150, 32), (96, 37), (5, 91), (99, 37)])
    == [(1, 2), (2, 3), (2, 1), (4, 0)]
}

test "a tie of equal nuts is listed by lane, and a landing upwind is last" {
  expect places_and_lanes([(250, -90), (95, 40), (95, 40)]) == [(1, 1), (1, 2), (3, 0)]
}

test "a design's distance is found whatever order its holes were bitten in, and no other's is" {
  (lace, dart) = (Preset.lace.design(), Preset.dart.design())
  rows = ranked([(dart, -5), (lace, 704)])
  expect distance_in(rows, Design { ..lace, holes: lace.holes.reversed() }) == 704
  expect distance_in(rows, dart) == -5 and distance_in(rows, Preset.maple.design()) is none
  expect distance_in([], dart) is none
}
