import json
import random
import test_tabs { BrowserTab, css, wait }
import ./presets { Preset }
import ./helpers/readings { chosen_preset, figures }
import ./helpers/steps { click_all, open_page, point_on_sheet }
import ./helpers/stored { Stored, put_back }

with test_tabs

test "the design is still there after a reload, and so is an Undo's result" {
  tab = open_page()
  tab.click("Lace")
  tab.press_in("Wing tip", "right")
  edited = figures(tab)
  tab.click("Dart")
  tab.click("Undo")
  tab.reload()
  expect figures(tab) == edited
}

test "a saved design that breaks the limits is replaced by the maple" {
  set_time_limit(120s)
  tab = open_page()
  dart = json.encode(Preset.dart.design())
  for (text, nut) in [(dart, "240"), (dart.replace("240", "0"), "95")] {
    Stored.older_edit.write(tab, text)
    Stored.tab_design.write(tab, text)
    tab.reload()
    expect tab.value("Nut") == nut and open_page().value("Nut") == nut
  }
}

test "a tab's design outlasts an edit in another tab" {
  set_time_limit(120s)
  (mine, other) = (open_page(), open_page())
  mine.click("Lace")
  other.click("Dart")
  mine.reload()
  expect chosen_preset(mine) == ["Lace"]
}

test "an Undo or a Redo with nothing to do doesn't save over another tab's design" {
  set_time_limit(120s)
  (mine, idle) = (open_page(), open_page())
  mine.click("Lace")
  mine.close()
  idle.press(each("ctrl+z", "ctrl+shift+z"))
  expect chosen_preset(open_page()) == ["Lace"]
}

type Step = choose | undo | redo | reload | reopen

test "each tab keeps its own design, and a new one starts with the last that was edited" {
  set_time_limit(240s)
  var rng = random.new(1), latest: List<Text> = ["Maple"]
  var tabs = [open_page(), open_page()]
  for _ in 0..50 {
    (i, step) = (rng.below(2), Step.all[rng.below(Step.all.size)])
    before = chosen_preset(tabs[i])
    match step {
      :choose => tabs[i].click(Preset.all[rng.below(Preset.all.size)].label)
      :undo => tabs[i].press("ctrl+z")
      :redo => tabs[i].press("ctrl+shift+z")
      :reload => tabs[i].reload()
      :reopen => {
        tabs[i].close()
        tabs[i] = open_page()
      }
    }

    after = chosen_preset(tabs[i])
    match step {
      :reload => expect after == before
      :reopen => expect after == latest
      else => if after != before { latest = after }
    }
  }
}

test "what an older page saved is found, and each tab still keeps its own" {
  set_time_limit(120s)
  first = open_page()
  Stored.older_edit.write(first, json.encode(Design { ..Preset.flake.design(), nut: 61 }))
  first.close()
  tab = open_page()
  wait(1s)
  other = open_page()
  wait(1s)
  other.click("Dart")
  wait(1s)
  expect tab.value("Nut") == "61"
  tab.reload()
  expect tab.value("Nut") == "61" and open_page().value("Nut") == "240"
}

test "a tab that an older page had open keeps its design" {
  set_time_limit(120s)
  open_page().click("Dart")
  wait(1s)
  tab = open_page()
  Stored.tab_design.write(tab, json.encode(Preset.lace.design()))
  Stored.tab.write(tab, none)
  tab.reload()
  expect chosen_preset(tab) == ["Lace"]
}

// Its last edit, a second ago, was to choose Flake.
fn about_to_crash() -> BrowserTab {
  tab = open_page("crashed")
  tab.click("Flake")
  wait(1s)
  tab
}

test "a design that a crash took comes back, even past a reload, and isn't a step to undo" {
  set_time_limit(120s)
  (crashed, tab) = (about_to_crash(), open_page())
  if each(false, true) { tab.reload() }
  put_back(crashed, tab)
  expect chosen_preset(tab) == ["Flake"] and tab.is_disabled("Undo")
  tab.reload()
  click_all(tab, ["Dart", "Undo"])
  expect chosen_preset(tab) == ["Flake"]
}

type Change = preset | nut | undone | unfinished_drag

test "a design that comes back never replaces an edit that was made since the page opened" {
  set_time_limit(180s)
  (crashed, tab) = (about_to_crash(), open_page())
  match each(Change.all) {
    :preset => tab.click("Dart")
    :nut => tab.press_in("Nut", "right")
    :undone => click_all(tab, ["Dart", "Undo"])
    :unfinished_drag => {
      point_on_sheet(tab, 44.0, -4.2)
      tab.pointer_down()
      point_on_sheet(tab, 54.0, -4.2)
    }
  }

  edited = figures(tab)
  put_back(crashed, tab)
  expect figures(tab) == edited and figures(open_page()) == edited
}

test "nor does it replace one that was made before a reload" {
  set_time_limit(120s)
  (crashed, tab) = (about_to_crash(), open_page())
  tab.click("Dart")
  tab.reload()
  put_back(crashed, tab)
  expect chosen_preset(tab) == ["Dart"]
}

// What a browser gives to a tab that it restores, or to a duplicate.
fn session_of(tab: BrowserTab) -> List<(Text, Text?)> {
  tab.stored_keys(:session).map(key => (key, tab.stored(:session, key)))
}

fn open_with(session: [(Text, Text?)], browser: Str) -> BrowserTab {
  tab = open_page(browser)
  for (key, text) in session { tab.store(:session, key, text, is_heard: false) }
  tab.reload()
  tab
}

test "a tab that's restored as it was earlier gets back its own last edit, and no other tab's" {
  set_time_limit(180s)
  (mine, other) = (open_page("crashed"), open_page("crashed"))
  mine.click("Ash")
  other.click("Lace")
  sessions = [session_of(mine), session_of(other)]
  wait(1s)
  mine.click("Flake")
  wait(1s)

  // The edit comes back before the tabs are loaded, or after.
  (first, is_early) = (open_page(), each(false, true))
  if is_early { put_back(mine, first) }
  restored = sessions.map(session => open_with(session, "tab"))
  if not is_early { put_back(mine, first) }
  expect restored.flat_map(chosen_preset) == ["Flake", "Lace"]
}

test "a tab and its duplicate each keep their own design" {
  set_time_limit(120s)
  original = open_page()
  original.click("Ash")
  tabs = [original, open_with(session_of(original), "tab")]
  edited = each(0, 1)
  wait(1s)
  tabs[edited].click("Dart")
  wait(1s)
  for tab in tabs { tab.reload() }
  expect chosen_preset(tabs[edited]) == ["Dart"] and chosen_preset(tabs[1 - edited]) == ["Ash"]
}
