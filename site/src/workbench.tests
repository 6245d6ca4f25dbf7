import json
import random
import test_tabs { BrowserTab, css }
import ./helpers { figures, open_page }

with test_tabs

test "the design is still there after a reload, and so is an Undo's result" {
  tab = open_page()
  tab.click("Lace")
  tab.press_in("Wing tip", "right")
  edited = figures(tab)
  tab.click("Dart")
  tab.click("Undo")
  tab.reload()
  expect figures(tab) == edited
}

test "a saved design that breaks the limits is replaced by the maple" {
  set_time_limit(120s)
  tab = open_page()
  dart = json.encode(Preset.dart.design())
  for (text, nut) in [(dart, "240"), (dart.replace("240", "0"), "95")] {
    tab.store(:local, "design", text)
    tab.store(:session, "tab-design", text)
    tab.reload()
    expect tab.value("Nut") == nut and open_page().value("Nut") == nut
  }
}

test "a wing that can take no more bites says so, until some are mended" {
  tab = open_page()
  holes = List.filled(200, Spot { x: 250, y: -40 })
  tab.store(:session, "tab-design", json.encode(Design { ..Preset.maple.design(), holes }))
  tab.reload()
  tab.click("Nibble")
  expect tab.texts(css(".hint")) == ["A wing can take only 200 bites. Mend some to make more."]
  tab.click("Mend")
  tab.press_in("Mend here", "enter")
  tab.click("Nibble")
  expect tab.texts(css(".hint")) == ["Press or drag to bite. Whatever you cut loose drops off."]
}

fn chosen_preset(tab: BrowserTab) -> List<Text> { tab.texts(css(".presets [aria-pressed=true]")) }

test "a tab's design outlasts an edit in another tab" {
  set_time_limit(120s)
  (mine, other) = (open_page(), open_page())
  mine.click("Lace")
  other.click("Dart")
  mine.reload()
  expect chosen_preset(mine) == ["Lace"]
}

test "an Undo or a Redo with nothing to do doesn't save over another tab's design" {
  set_time_limit(120s)
  (mine, idle) = (open_page(), open_page())
  mine.click("Lace")
  mine.close()
  idle.press(each("ctrl+z", "ctrl+shift+z"))
  expect chosen_preset(open_page()) == ["Lace"]
}

type Step = choose | undo | redo | reload | reopen

test "each tab keeps its own design, and a new one starts with the last that was edited" {
  set_time_limit(240s)
  var rng = random.new(1), latest: List<Text> = ["Maple"]
  var tabs = [open_page(), open_page()]
  for _ in 0..50 {
    (i, step) = (rng.below(2), Step.all[rng.below(Step.all.size)])
    before = chosen_preset(tabs[i])
    match step {
      :choose => tabs[i].click(Preset.all[rng.below(Preset.all.size)].label)
      :undo => tabs[i].press("ctrl+z")
      :redo => tabs[i].press("ctrl+shift+z")
      :reload => tabs[i].reload()
      :reopen => {
        tabs[i].close()
        tabs[i] = open_page()
      }
    }

    after = chosen_preset(tabs[i])
    match step {
      :reload => expect after == before
      :reopen => expect after == latest
      else => if after != before { latest = after }
    }
  }
}
