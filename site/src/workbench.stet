// The state of the design that's being edited. This file knows nothing of thrown seeds.
import page
import storage
import extra/undo { History }
import ./body { Body }
import ./design { Design, Handle, NutWeight, Spot }
import ./presets { Preset }
import ./recovery { Edit, Tab }
import ./saving

var visit = page.uuid()
var opened = Clock.now()

var tab_as_opened = saving.this_tab.value
  else Tab { visit: @visit, since: @opened, was_edited: saving.tab_design.found is not none }

pub var seed =
  saving.tab_design.found else saving.last_edit.value?.design else saving.older_edit.value

pub live body = Body(@seed)

// The design as it was after the last whole step. It lags behind `seed` during a drag.
var settled = @seed
var history = History<Design>.new(100)

pub live can_undo = @history.can_undo() or @seed != @settled
pub live can_redo = @history.can_redo() and @seed == @settled

live is_edited = @can_undo or @can_redo

task keep_for_reload {
  restart on @seed

  saving.tab_design.set(@seed)
  saving.this_tab.set(
    if @is_edited {
      Tab { visit: @visit, since: Clock.now(), was_edited: true }
    } else {
      Tab { ..@tab_as_opened, visit: @visit }
    }
  )
}

// This also runs at once, since another tab may have brought the last edit back already.
task recover {
  restart on saving.edits_heard

  last = saving.last_edit.value else return
  if @is_edited {
    // What has come back has taken the place of a newer edit in storage.
    if last.at < @opened { save() }
  } else if @tab_as_opened.has_missed(last, @opened) {
    @seed = last.design
    @settled = @seed
  }
}

fn save() {
  saving.last_edit.set(Edit { design: @seed, visit: @visit, at: Clock.now() })
}

pub fn drag(handle: Handle, to: Spot) { @seed.drag(handle, to) }

pub fn nibble(spots: [Spot]) {
  bites = spots.filter(spot => @body.can_be_bitten_at(spot))
  for bite in bites { @seed.nibble(bite) }
}

pub fn mend(spots: [Spot]) {
  for spot in spots { @seed.mend(spot) }
}

pub fn weigh(nut: NutWeight) { @seed.nut = nut }

// Makes one step for Undo of all the edits since the last.
pub fn settle() {
  if @seed == @settled { return }
  @history.record(@settled)
  @settled = @seed
  save()
}

pub fn load(other: Design) {
  settle()
  @seed = other
  settle()
}

pub fn step_back() {
  settle()
  if not @history.undo(edit @settled) { return }
  @seed = @settled
  save()
}

pub fn step_forward() {
  settle()
  if not @history.redo(edit @settled) { return }
  @seed = @settled
  save()
}
