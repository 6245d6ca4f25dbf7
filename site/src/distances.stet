// How the kept designs' distances are stored. They're in centimeters.
//
// Each is under a key of its own, beside its design and not in it. So writing one can't change a
// design, or put back one that another tab has just removed.
import page
import ./keeping { Kept }
import ./standings { Standing, distance_in }

// A change that alters a race's figures needs a new prefix, or the old ones would go on showing.
pub const prefix = "distance/"

// Unlike :local, this area also outlasts a crash of the browser.
const area: page.StorageArea = :unsent

// They're found by the kept design's id.
pub fn read_for(shelf: [Kept]) -> Map<Text, Int> {
  var found = Map<Text, Int>()
  for kept in shelf {
    if stored(kept.id) is some(centimeters) { found[kept.id] = centimeters }
  }

  found
}

fn stored(id: Str) -> Int? { Storage.get(area, prefix + id)?.to_int() }

// Returns false if the browser refused any.
pub fn write(shelf: [Kept], results: [Standing]) -> Bool {
  var are_all_stored = true
  for kept in shelf {
    centimeters = distance_in(results, kept.design) else continue
    if not store(kept.id, centimeters) { are_all_stored = false }
  }

  are_all_stored
}

fn store(id: Str, centimeters: Int) -> Bool {
  if stored(id) == centimeters or Storage.set(area, prefix + id, "{centimeters}") { return true }

  // Whatever is there isn't this design's distance.
  forget(id)
  false
}

pub fn forget(id: Str) { _ = Storage.set(area, prefix + id, none) }
