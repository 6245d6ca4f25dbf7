// The designs on the shelf, which all tabs share. This file knows nothing of the workbench.
//
// The shelf is always read back from storage, so it never shows a design that wasn't stored.
import json
import page
import storage
import widgets/dialog
import ./design { Design }
import ./distances
import ./keeping { Kept }
import ./messages
import ./saving { area, distance_prefix, kept_prefix }
import ./standings { Standing }
import ./wording { meters_text }

pub var all = read_shelf()
var centimeters_by_id = distances.read_for(@all)

live other_tabs = storage.watch(kept_prefix, on.outside_change: refresh())
live other_races = storage.watch(distance_prefix, on.outside_change: refresh_distances())

fn read_shelf() -> List<Kept> { keeping.newest_first(saving.read_all<Kept>(kept_prefix)) }

fn refresh() {
  @all = read_shelf()
  messages.clear_after(:shelf)
  refresh_distances()
}

fn refresh_distances() {
  @centimeters_by_id = distances.read_for(@all)
  messages.clear_after(:distances)
}

// Such as "7.43 m", or none if the design hasn't raced.
pub fn distance_of(kept: Kept) -> Text? { "{meters_text(try @centimeters_by_id.get(kept.id))} m" }

// What a screen reader is told of a design, such as "83 mg, 7.43 m".
pub fn describe(kept: Kept) -> Text {
  weight = "{kept.design.nut} mg"
  if distance_of(kept) is some(distance) { "{weight}, {distance}" } else { weight }
}

// Returns false if the browser refused any.
pub fn write_distances(results: [Standing]) -> Bool {
  // This tab may have missed another's changes to the shelf.
  are_all_stored = distances.write(read_shelf(), results)
  refresh_distances()
  are_all_stored
}

// If the design is in `results`, it has its distance at once.
pub fn keep(seed: Design, results: [Standing]) {
  // It stores no design but the one that was admitted, and only under a key that's free.
  claim before Storage.set_if_unchanged(_, _, was, text) {
    was is none
      and last keeping.admit(seed: seed) returned admitted
      and text == json.encode(admitted)
  }

  // All else that it writes is that design's distance, and only once the design is safe.
  claim before Storage.set(_, stored_key, _) {
    last keeping.admit(seed: seed) returned admitted
      and stored_key == distance_prefix + admitted.id
      and Storage.set_if_unchanged returned true
  }

  // A tab that has been asleep may have missed another's changes.
  refresh()
  kept = keeping.admit(@all, seed, page.uuid()) catch refusal {
    if refusal == :full { messages.report(:shelf_full) }
    return
  }

  if Storage.set_if_unchanged(area, kept_prefix + kept.id, none, json.encode(kept)) {
    is_complete = distances.write([kept], results)
    refresh()
    if not is_complete { messages.report(:distance_not_stored) }
  } else {
    messages.report(:design_not_stored)
  }
}

pub action ask_to_remove(kept: Kept) {
  skip if running

  is_sure = await dialog.confirm(
    "Remove this {kept.design.nut} mg design from the shelf?",
    detail: "Undo won’t put it back.",
    accept: "Remove",
    is_destructive: true,
  )

  if is_sure { remove(kept.id) }
}

pub fn remove(id: Str) {
  claim before Storage.set(_, stored_key, _) {
    stored_key == kept_prefix + id or stored_key == distance_prefix + id
  }

  // A design that stays keeps its distance.
  claim before distances.forget(_) { Storage.set(_, kept_prefix + id, none) returned true }

  if Storage.set(area, kept_prefix + id, none) {
    distances.forget(id)
    refresh()
  } else {
    messages.report(:not_removed)
  }
}
