import test_tabs { BrowserTab, css, role }
import ./helpers/readings { chosen_preset, figures, toss_count }
import ./helpers/steps { click_all, open_page, point_on_sheet }
import ./helpers/stored { last_edited }

with test_tabs

test "the keys toss, pause and choose tools" {
  tab = open_page()
  tab.press("t")
  tab.press("p")
  expect toss_count(tab) == 1 and tab.is_visible("Play")
  tab.press("g")
  expect tab.is_visible("Pause")
  for (letter, tool) in [("n", "Nibble"), ("m", "Mend"), ("s", "Shape")] {
    tab.press(letter)
    expect tab.texts(css(".toolbar [aria-pressed=true]")) == [tool]
  }
}

test "Undo in the middle of a drag takes the drag back and ends it" {
  tab = open_page()
  before = figures(tab)
  point_on_sheet(tab, 44.0, -4.2)
  tab.pointer_down()
  point_on_sheet(tab, 54.0, -4.2)
  stretched = figures(tab)
  tab.press("ctrl+z")
  point_on_sheet(tab, 30.0, -4.2)
  tab.pointer_up()
  expect figures(tab) == before and stretched != before
  tab.press("ctrl+shift+z")
  expect figures(tab) == stretched
}

test "the help opens and closes, and no seeds are tossed behind it" {
  tab = open_page()
  tab.click("How it works")
  expect tab.is_visible(role(:dialog))
  tab.press("t")
  tab.click("Close")
  expect not tab.is_visible(role(:dialog)) and toss_count(tab) == 0
}

fn hold(tab: BrowserTab, key: Str, repeats: Int) {
  tab.key_down(key)
  for _ in 0..repeats { tab.key_repeat(key) }
  tab.key_up(key)
}

test "sliding the nut by a held key doesn't push earlier designs out of Undo" {
  set_time_limit(180s)
  tab = open_page()
  click_all(tab, ["Lace", "Flake"])
  tab.focus("Nut")
  hold(tab, "right", 104)
  expect tab.value("Nut") == "120"
  for _ in 0..2 { tab.click("Undo") }
  expect chosen_preset(tab) == ["Lace"]
}

test "holding P pauses once" {
  tab = open_page()
  hold(tab, "p", each(1, 2))
  expect tab.is_visible("Play")
}

test "a key that's held on any control is one step to undo, and is saved when it ends" {
  set_time_limit(180s)
  tab = open_page()
  edges = [1, 2, 3, 4].flat_map(rib => ["Front edge {rib}", "Back edge {rib}"])
  var designs = List<List<Text>>()
  for control in edges + ["Wing tip", "Nut"] {
    for is_interrupted in [false, true] {
      designs.push(figures(tab))
      saved = last_edited(tab)
      tab.focus(control)
      tab.key_down("down")
      tab.key_repeat("down")
      if is_interrupted { tab.focus("Gust") }
      tab.key_up("down")
      expect last_edited(tab) != saved
    }
  }

  for earlier in reverse designs {
    tab.press("ctrl+z")
    expect figures(tab) == earlier
  }
}

test "the Undo button ends a drag too, so that Redo can bring it back" {
  tab = open_page()
  point_on_sheet(tab, 44.0, -4.2)
  tab.pointer_down()
  point_on_sheet(tab, 54.0, -4.2)
  tab.press_in("Undo", "enter")
  point_on_sheet(tab, 30.0, -4.2)
  tab.pointer_up()
  expect tab.is_disabled("Undo") and tab.is_enabled("Redo")
}

test "Undo goes back 100 separate presses, and a reload keeps only where it got to" {
  set_time_limit(240s)
  tab = open_page(size: (1366, 800))
  tab.focus("Nut")
  for _ in 0..101 { tab.press("right") }
  expect tab.value("Nut") == "196"
  for _ in 0..100 { tab.click("Undo") }
  expect tab.value("Nut") == "96" and tab.is_disabled("Undo") and tab.is_enabled("Redo")
  tab.reload()
  expect tab.value("Nut") == "96" and tab.is_disabled("Redo")
}
