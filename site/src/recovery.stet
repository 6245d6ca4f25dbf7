// Whether a tab has missed the last edit that was saved, as it has if a crash took that for a time.
import json { Json }
import ./design { Design }

// A visit lasts from one load of the page to the next. A tab that's duplicated starts a new one.
pub data Edit { design: Design, visit: Text, at: Moment }

// What a tab knew of itself in its last visit. `since` is when it was last edited, or else when it
// was first opened. A browser that restores its tabs after a crash may give back an earlier one.
pub data Tab { visit: Text, since: Moment, was_edited: Bool }

pub Edit is Json
pub Tab is Json

// `opened` is when the present visit began.
pub fn Tab.has_missed(self, last: Edit, opened: Moment) -> Bool {
  // A tab never follows what another is doing now.
  claim if result { last.at < opened }

  // An edited design gives way only to a later edit of the tab's own.
  claim if result and @was_edited { last.visit == @visit and last.at > @since }

  // Nothing is passed over that was edited in this tab, or before a new one opened.
  claim if last.visit == @visit and @since < last.at < opened { result }
  claim if not @was_edited and last.at < @since <= opened { result }

  if last.at >= opened { return false }
  (last.visit == @visit and last.at > @since) or (not @was_edited and last.at < @since)
}
