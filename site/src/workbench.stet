// The state of the design that's being edited. This file knows nothing of thrown seeds.
import storage
import extra/undo { History }
import ./body { Body }
import ./design { Design, Handle, NutWeight, Spot }
import ./presets { Preset }

// This is only read as the page opens, so that each tab can work on a design of its own.
live saved = storage.slot("design", Preset.maple.design())

pub var seed = @saved.value
pub live body = Body(@seed)

// The design as it was after the last whole step. It lags behind `seed` during a drag.
var settled = @saved.value
var history = History<Design>.new(100)

pub live can_undo = @history.can_undo() or @seed != @settled
pub live can_redo = @history.can_redo() and @seed == @settled

pub fn drag(handle: Handle, to: Spot) { @seed.drag(handle, to) }

// A bite that would miss the wing isn't taken, so it can't turn up later when the wing grows.
pub fn nibble(spots: [Spot]) {
  bites =
    spots.filter(spot => @body.blade.cells.any(cell => cell.is_within(design.hole_radius, spot)))
  for bite in bites { @seed.nibble(bite) }
}

pub fn mend(spots: [Spot]) {
  for spot in spots { @seed.mend(spot) }
}

pub fn weigh(nut: NutWeight) { @seed.nut = nut }

// Makes one step for Undo of all the edits since the last.
pub fn settle() {
  if @seed == @settled { return }
  @history.record(@settled)
  @settled = @seed
  @saved.set(@seed)
}

pub fn load(other: Design) {
  settle()
  @seed = other
  settle()
}

pub fn step_back() {
  settle()
  @history.undo(edit @settled)
  @seed = @settled
  @saved.set(@seed)
}

pub fn step_forward() {
  settle()
  @history.redo(edit @settled)
  @seed = @settled
  @saved.set(@seed)
}
