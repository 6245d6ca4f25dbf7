// How the kept designs' distances are stored. They're in centimeters.
import ./design { are_alike }
import ./keeping { Kept }
import ./saving { area, distance_prefix }
import ./standings { Standing, distance_in }

// They're found by the kept design's id.
pub fn read_for(shelf: [Kept]) -> Map<Text, Int> {
  var found = Map<Text, Int>()
  for kept in shelf {
    if stored(kept.id) is some(centimeters) { found[kept.id] = centimeters }
  }

  found
}

fn stored(id: Str) -> Int? { Storage.get(area, distance_prefix + id)?.to_int() }

// Returns false if the browser refused any.
pub fn write(shelf: [Kept], results: [Standing]) -> Bool {
  // No design is given another's distance, or one that no race gave.
  claim before store(id, centimeters) {
    any kept in shelf {
      kept.id == id and any row in results {
        are_alike(row.finisher.design, kept.design) and row.finisher.figures.distance == centimeters
      }
    }
  }

  // No entrant is passed over, whatever its place, and no refusal goes unreported.
  claim every kept in shelf {
    if any row in results { are_alike(row.finisher.design, kept.design) } {
      store(id: kept.id) called
    }
  }

  claim result == every store(_, _) returned is_stored { is_stored }

  var are_all_stored = true
  for kept in shelf {
    centimeters = distance_in(results, kept.design) else continue
    if not store(kept.id, centimeters) { are_all_stored = false }
  }

  are_all_stored
}

fn store(id: Str, centimeters: Int) -> Bool {
  // It touches nothing but this design's distance, and what it writes there reads back the same.
  claim before Storage.set(_, stored_key, value) {
    stored_key == distance_prefix + id and if value is some(text) { text.to_int() == centimeters }
  }

  claim result
    == (stored(id) returned some(centimeters)
      or Storage.set(_, _, some("{centimeters}")) returned true)
  claim if not result { forget(id) called }

  if stored(id) == centimeters or Storage.set(area, distance_prefix + id, "{centimeters}") {
    return true
  }

  // Whatever is there isn't this design's distance.
  forget(id)
  false
}

pub fn forget(id: Str) { _ = Storage.set(area, distance_prefix + id, none) }
