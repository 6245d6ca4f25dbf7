// The state of the design that's being edited. This file knows nothing of thrown seeds.
import page
import storage
import extra/undo { History }
import ./body { Body }
import ./design { Design, Handle, NutWeight, Spot }
import ./presets { Preset }
import ./recovery { Edit, Tab }

// Each tab keeps a design of its own. A new one starts with the last that was edited in any tab.
// Unlike :local, :unsent outlasts a crash, but it may come back only after the page has opened.
live last_edit = storage.slot<Edit?>("last-edit", none, area: :unsent, on.outside_change: recover())
live in_this_tab = storage.slot("tab-design", Preset.maple.design(), area: :session)
live this_tab = storage.slot<Tab?>("tab", none, area: :session)

// Older versions of the page saved their last edit here. It's only read.
live older_edit = storage.slot("design", Preset.maple.design())

var visit = page.uuid()
var opened = Clock.now()

var tab_as_opened = @this_tab.value
  else Tab { visit: @visit, since: @opened, was_edited: @in_this_tab.found is not none }

pub var seed = @in_this_tab.found else @last_edit.value?.design else @older_edit.value
pub live body = Body(@seed)

// The design as it was after the last whole step. It lags behind `seed` during a drag.
var settled = @seed
var history = History<Design>.new(100)

pub live can_undo = @history.can_undo() or @seed != @settled
pub live can_redo = @history.can_redo() and @seed == @settled

live is_edited = @can_undo or @can_redo

task keep_for_reload {
  restart on @seed

  @in_this_tab.set(@seed)
  @this_tab.set(
    if @is_edited {
      Tab { visit: @visit, since: Clock.now(), was_edited: true }
    } else {
      Tab { ..@tab_as_opened, visit: @visit }
    }
  )
}

// Another tab may have brought the last edit back already.
task recover_at_once { recover() }

fn recover() {
  last = @last_edit.value else return
  if @is_edited {
    // What has come back has taken the place of a newer edit in storage.
    if last.at < @opened { save() }
  } else if @tab_as_opened.has_missed(last, @opened) {
    @seed = last.design
    @settled = @seed
  }
}

fn save() {
  @last_edit.set(Edit { design: @seed, visit: @visit, at: Clock.now() })
}

pub fn drag(handle: Handle, to: Spot) { @seed.drag(handle, to) }

pub fn nibble(spots: [Spot]) {
  bites = spots.filter(spot => @body.can_be_bitten_at(spot))
  for bite in bites { @seed.nibble(bite) }
}

pub fn mend(spots: [Spot]) {
  for spot in spots { @seed.mend(spot) }
}

pub fn weigh(nut: NutWeight) { @seed.nut = nut }

// Makes one step for Undo of all the edits since the last.
pub fn settle() {
  if @seed == @settled { return }
  @history.record(@settled)
  @settled = @seed
  save()
}

pub fn load(other: Design) {
  settle()
  @seed = other
  settle()
}

pub fn step_back() {
  settle()
  if not @history.undo(edit @settled) { return }
  @seed = @settled
  save()
}

pub fn step_forward() {
  settle()
  if not @history.redo(edit @settled) { return }
  @seed = @settled
  save()
}
