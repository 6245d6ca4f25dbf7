import ./design { Spot }
import ./presets { Preset }

fn shelf_of(nuts: [design.NutWeight]) -> List<Kept> {
  var shelf = List<Kept>()
  for nut in nuts {
    shelf.push(admit(shelf, Design { ..Preset.maple.design(), nut }, "{nut}"))
  }

  shelf
}

test "a full shelf refuses a new design, and still knows those that it has" {
  shelf = shelf_of([10, 20, 30, 40, 50, 60, 70, 80, 90, 95, 110, 120])
  expect admit(shelf, Preset.ash.design(), "ash") fails Refusal.full
  expect admit(shelf, Preset.maple.design(), "maple") fails Refusal.already_kept
}

test "a design goes first, even when older ones have been removed" {
  var shelf = shelf_of([30, 10, 40, 20]).filter(kept => kept.design.nut < 30)
  shelf.push(admit(shelf, Preset.maple.design(), "maple"))
  expect newest_first(shelf).map(kept => kept.design.nut) == [95, 20, 10]
}
