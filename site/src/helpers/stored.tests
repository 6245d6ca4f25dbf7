// What the browser has stored. The keys are spelled out here, and not taken from the program, so
// that a change to one of them fails a test.
import json
import test_tabs { BrowserTab, TabStorageArea, wait }
import ../champion { Champion }
import ../design { Design, NutWeight }
import ../keeping { Kept }
import ../presets { Preset }
import ../recovery { Edit }

pub table Stored | area: TabStorageArea | prefix: Str {
  kept           | :unsent              | "shelf/"
  distance       | :unsent              | "distance/"
  champion       | :unsent              | "champion/"
  challenges     | :local               | "challenges"
  backup         | :unsent              | "challenge/"
  last_edit      | :unsent              | "last-edit"
  tab_design     | :session             | "tab-design"
  tab            | :session             | "tab"
  older_edit     | :local               | "design"
}

// Where there can be several of a thing, `id` says which.
pub fn Stored.key(self, id: Str = "") -> Text { "{@prefix}{id}" }

pub fn Stored.read(self, tab: BrowserTab, id: Str = "") -> Text? { tab.stored(@area, @key(id: id)) }

// The page takes this for another tab's doing.
pub fn Stored.write(self, tab: BrowserTab, text: Str?, id: Str = "", is_heard: Bool = true) {
  tab.store(@area, @key(id: id), text, is_heard: is_heard)
}

pub fn store_kept(tab: BrowserTab, kept: Kept, is_heard: Bool = true) {
  Stored.kept.write(tab, json.encode(kept), id: kept.id, is_heard: is_heard)
}

// Keeps a maple as another tab would, before this one has heard of it. Its id is its nut's weight.
pub fn keep_unheard(tab: BrowserTab, nut: NutWeight, centimeters: Int? = none) {
  kept = Kept { id: "{nut}", number: nut, design: Design { ..Preset.maple.design(), nut } }
  store_kept(tab, kept, is_heard: false)
  if centimeters is some(distance) {
    Stored.distance.write(tab, "{distance}", id: kept.id, is_heard: false)
  }
}

// Stores a champion in the same way.
pub fn crown_unheard(tab: BrowserTab, preset: Preset, centimeters: Int) {
  champion = Champion { design: preset.design(), centimeters }
  Stored.champion.write(tab, json.encode(champion), id: "{centimeters}", is_heard: false)
}

// Puts a design on the workbench, as if the tab had held it before a reload.
pub fn reload_with(tab: BrowserTab, seed: Design) {
  Stored.tab_design.write(tab, json.encode(seed))
  tab.reload()
}

// The design that a new tab would start with.
pub fn last_edited(tab: BrowserTab) -> Design? {
  json.try_decode<Edit>(try Stored.last_edit.read(tab))?.design
}

// A crash is acted out with a fresh browser, which has lost all that a killed one can. This is the
// moment after its page has opened, when what was in :unsent comes back.
pub fn put_back(crashed: BrowserTab, reopened: BrowserTab) {
  for key in crashed.stored_keys(:unsent) {
    reopened.store(:unsent, key, crashed.stored(:unsent, key))
  }

  wait(100ms)
}
