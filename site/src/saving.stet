// All that the page saves in the browser: what, where and why. Each comment names the file that
// does the saving. People's browsers already hold these keys, so they can't be renamed.
import json { Json }
import page
import storage
import ./challenges { Challenge }
import ./presets { Preset }
import ./recovery { Edit, Tab }

// All tabs share this area. Unlike :local it outlasts a crash of the browser, though what the crash
// took may come back only after the page has opened.
pub const area: page.StorageArea = :unsent

// kept.stet: a Kept under its id. It's never rewritten, so one tab can't save over another's.
pub const kept_prefix = "shelf/"

// distances.stet: centimeters under a kept design's id. They're beside the design and not in it, so
// writing them can't change a design, or put back one that another tab has just removed. A change
// that alters a race's figures needs a new prefix, or the old ones would go on showing.
pub const distance_prefix = "distance/"

// champion.stet: a Champion under its centimeters. The farthest is the one that counts, so a tab
// can't save a lesser one over another's, even if both finish at the same moment.
pub const champion_prefix = "champion/"

// achieved.stet: the challenges that have been met. Older versions of the page saved them here too.
pub live challenges = storage.slot("challenges", List<Challenge>(), area: :local)

// achieved.stet: a backup of each of those, under its name. Nothing that's written just after a
// crash can then replace one that has yet to come back.
pub const challenge_prefix = "challenge/"

// visit.stet: the last edit that was made in any tab, which a new tab starts with.
pub live last_edit =
  storage.slot<Edit?>("last-edit", none, area: area, on.outside_change: @edits_heard += 1)

// How often that has been changed by another tab, or has come back after a crash.
pub var edits_heard = 0

// visit.stet: the design that this tab holds, so that each tab keeps its own through a reload.
pub live tab_design = storage.slot("tab-design", Preset.maple.design(), area: :session)

// visit.stet: what this tab knows of itself, to tell whether it has missed the last edit.
pub live this_tab = storage.slot<Tab?>("tab", none, area: :session)

// The last edit that older versions of the page saved. It's only read.
pub live older_edit = storage.slot("design", Preset.maple.design(), area: :local)

// Everything that's under a prefix. One that can't be read is left alone, and spoils no other.
pub fn read_all<T: Json + Owned>(prefix: Str) -> List<T> {
  keys = Storage.keys(area).filter(key => key.starts_with(prefix))
  keys.filter_map(key => json.try_decode<T>(try Storage.get(area, key)))
}
