// What this visit to the page saves of the workbench's design, and what it takes from earlier ones.
import page
import ./design { Design }
import ./recovery { Edit, Tab }
import ./saving
import ./workbench

var id = page.uuid()
var opened = Clock.now()

var tab_as_opened = saving.this_tab.value
  else Tab { visit: @id, since: @opened, was_edited: saving.tab_design.found is not none }

// Each tab keeps a design of its own. A new one starts with the last that was edited in any tab.
pub fn first_design() -> Design {
  saving.tab_design.found else saving.last_edit.value?.design else saving.older_edit.value
}

pub fn save_edit(seed: Design) {
  saving.last_edit.set(Edit { design: seed, visit: @id, at: Clock.now() })
}

task keep_for_reload {
  restart on workbench.seed

  saving.tab_design.set(workbench.seed)
  saving.this_tab.set(
    if workbench.has_steps {
      Tab { visit: @id, since: Clock.now(), was_edited: true }
    } else {
      Tab { ..@tab_as_opened, visit: @id }
    }
  )
}

// This also runs at once, since another tab may have brought the last edit back already.
task recover {
  restart on saving.edits_heard

  last = saving.last_edit.value else return
  if workbench.has_steps {
    // What has come back has taken the place of a newer edit in storage.
    if last.at < @opened { save_edit(workbench.seed) }
  } else if @tab_as_opened.has_missed(last, @opened) {
    workbench.start_from(last.design)
  }
}
