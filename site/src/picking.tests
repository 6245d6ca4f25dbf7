test "the workbench first meets Maple, unless it has the maple itself" {
  maple = Preset.maple.design()
  expect first_picks(maple) == [:workbench, :preset(:ash)]
  expect first_picks(Design { ..maple, nut: 96 }) == [:workbench, :preset(:maple)]
  expect first_picks(Preset.ash.design()) == [:workbench, :preset(:maple)]
}

test "entries are in the order that they were picked, and a preset's design has its name" {
  heavy = Design { ..Preset.maple.design(), nut: 150 }
  candidates = [
    Candidate { source: :workbench, design: heavy },
    Candidate { source: :kept("a"), design: Preset.dart.design() },
    Candidate { source: :kept("b"), design: heavy },
  ]

  entries = entries_of([:kept("b"), :kept("gone"), :workbench, :kept("a")], candidates)
  expect entries.map(entry => "{entry.name} {entry.design.nut}")
    == ["Kept 150", "Workbench 150", "Dart 240"]
}
