// The state of the design that's being edited. This file knows nothing of thrown seeds.
import extra/undo { History }
import ./body { Body }
import ./design { Design, Handle, NutWeight, Spot }
import ./visit

pub var seed = visit.first_design()
pub live body = Body(@seed)

// The design as it was after the last whole step. It lags behind `seed` during a drag.
var settled = @seed
var history = History<Design>.new(100)

pub live can_undo = @history.can_undo() or @seed != @settled
pub live can_redo = @history.can_redo() and @seed == @settled

// Whether anything has been done here since the page opened, even if it was undone.
pub live has_steps = @can_undo or @can_redo

pub fn drag(handle: Handle, to: Spot) { @seed.drag(handle, to) }

pub fn nibble(spots: [Spot]) {
  bites = spots.filter(spot => @body.can_be_bitten_at(spot))
  for bite in bites { @seed.nibble(bite) }
}

pub fn mend(spots: [Spot]) {
  for spot in spots { @seed.mend(spot) }
}

pub fn weigh(nut: NutWeight) { @seed.nut = nut }

// Makes one step for Undo of all the edits since the last.
pub fn settle() {
  if @seed == @settled { return }
  @history.record(@settled)
  @settled = @seed
  visit.save_edit(@seed)
}

pub fn load(other: Design) {
  settle()
  @seed = other
  settle()
}

pub fn step_back() {
  settle()
  if not @history.undo(edit @settled) { return }
  @seed = @settled
  visit.save_edit(@seed)
}

pub fn step_forward() {
  settle()
  if not @history.redo(edit @settled) { return }
  @seed = @settled
  visit.save_edit(@seed)
}

// Unlike `load`, this is no step to undo, and isn't saved as an edit.
pub fn start_from(other: Design) {
  @seed = other
  @settled = other
}
