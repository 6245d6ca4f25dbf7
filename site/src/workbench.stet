// The state of the design that's being edited. This file knows nothing of thrown seeds.
import storage
import extra/undo { History }
import ./body { Body }
import ./design { Design, Handle, NutWeight, Spot }
import ./presets { Preset }

// Each tab keeps a design of its own. A new one starts with the last that was edited in any tab.
live last_edited = storage.slot("design", Preset.maple.design())
live in_this_tab = storage.slot("tab-design", Preset.maple.design(), area: :session)

pub var seed = @in_this_tab.found else @last_edited.value
pub live body = Body(@seed)

// The design as it was after the last whole step. It lags behind `seed` during a drag.
var settled = @seed
var history = History<Design>.new(100)

pub live can_undo = @history.can_undo() or @seed != @settled
pub live can_redo = @history.can_redo() and @seed == @settled

task keep_for_reload {
  restart on @seed

  @in_this_tab.set(@seed)
}

pub fn drag(handle: Handle, to: Spot) { @seed.drag(handle, to) }

pub fn nibble(spots: [Spot]) {
  bites = spots.filter(spot => @body.can_be_bitten_at(spot))
  for bite in bites { @seed.nibble(bite) }
}

pub fn mend(spots: [Spot]) {
  for spot in spots { @seed.mend(spot) }
}

pub fn weigh(nut: NutWeight) { @seed.nut = nut }

// Makes one step for Undo of all the edits since the last.
pub fn settle() {
  if @seed == @settled { return }
  @history.record(@settled)
  @settled = @seed
  @last_edited.set(@seed)
}

pub fn load(other: Design) {
  settle()
  @seed = other
  settle()
}

pub fn step_back() {
  settle()
  if not @history.undo(edit @settled) { return }
  @seed = @settled
  @last_edited.set(@seed)
}

pub fn step_forward() {
  settle()
  if not @history.redo(edit @settled) { return }
  @seed = @settled
  @last_edited.set(@seed)
}
