import random
import test_tabs { BrowserTab, css, in_row, open_blank_tab, wait }
import ./design { Design, NutWeight, Rib, Spot, Tip }
import ./helpers/pixels { shows_wing_at }
import ./helpers/readings { chosen_preset, figures, notice, shelved }
import ./helpers/steps {
  click_all, crowded_page, drag_on_sheet, keep_nuts, open_page, press_remove, remove,
}
import ./helpers/stored { Stored, keep_unheard, last_edited, reload_with }

with test_tabs

const purpose = "Keep puts a copy of your design here, to come back to."

fn keep_button(tab: BrowserTab) -> Text { tab.texts(css(".keep")).join("") }

test "a kept design outlasts a reload, and choosing it is one step to undo" {
  set_time_limit(120s)
  tab = open_page()
  expect tab.is_visible(purpose)
  tab.type("Nut", "120")
  tab.click("Nibble")
  drag_on_sheet(tab, (30.0, -5.0), (30.0, -5.0))
  earlier = figures(tab)
  click_all(tab, ["Keep", "Kept"])
  expect shelved(tab) == [120] and keep_button(tab) == "Kept" and notice(tab) == ""
  expect not tab.is_visible(purpose)

  tab.click("Ash")
  tab.reload()
  tab.click("Kept design 1, 120 mg")
  expect tab.value("Nut") == "120" and figures(tab) == earlier
  expect not shows_wing_at(tab, 30.0, -5.0) and shows_wing_at(tab, 33.0, -5.0)
  tab.click("Undo")
  expect chosen_preset(tab) == ["Ash"] and tab.is_disabled("Undo")
}

test "the button reads Kept just while the design is on the shelf, which edits leave alone" {
  tab = open_page()
  keep_nuts(tab, [120])
  tab.type("Nut", "60")
  expect keep_button(tab) == "Keep" and shelved(tab) == [120]
  tab.type("Nut", "120")
  expect keep_button(tab) == "Kept"
}

test "each design has its own picture, and the newest is first" {
  tab = open_page()
  click_all(tab, ["Flake", "Keep", "Dart", "Keep", "Ash"])
  expect shelved(tab) == [240, 15]
  (dart, flake) = (css(".shelf li:nth-child(1) canvas"), css(".shelf li:nth-child(2) canvas"))
  expect shows_wing_at(tab, 44.0, 0.0, picture: dart)
    and not shows_wing_at(tab, 20.0, 6.0, picture: dart)
  expect shows_wing_at(tab, 20.0, 6.0, picture: flake)
    and not shows_wing_at(tab, 44.0, 0.0, picture: flake)
}

test "a design that the browser won't store isn't shown as kept" {
  tab = open_page()
  keep_nuts(tab, [40])
  tab.type("Nut", "80")
  tab.set_storage_full(true)
  tab.click("Keep")
  expect notice(tab) == "This browser wouldn’t store that design."
  expect shelved(tab) == [40] and keep_button(tab) == "Keep"
  tab.set_storage_full(false)
  tab.click("Keep")
  expect shelved(tab) == [80, 40] and notice(tab) == ""
}

test "the shelf stops saying that a design wasn't stored when another is chosen" {
  tab = open_page()
  tab.click("Keep")
  tab.set_storage_full(true)
  click_all(tab, ["Lace", "Keep"])
  expect notice(tab) == "This browser wouldn’t store that design."
  tab.click("Kept design 1, 95 mg")
  expect keep_button(tab) == "Kept" and notice(tab) == "" and shelved(tab) == [95]
}

test "the shelf outlasts closing the tab, and an open tab sees what another keeps" {
  set_time_limit(120s)
  (first, second) = (open_page(), open_page())
  keep_nuts(first, [95])
  first.close()
  wait(100ms)
  expect shelved(second) == [95] and keep_button(second) == "Kept"
  second.close()
  expect shelved(open_page()) == [95]
}

const tens = [10, 20, 30, 40, 50, 60, 70, 80, 90, 100, 110, 120]

test "a full shelf takes nothing until a design is removed" {
  set_time_limit(120s)
  tab = open_page()
  keep_nuts(tab, tens + [130])
  expect notice(tab) == "The shelf is full. Remove one to keep another."
  expect shelved(tab) == tens.reversed() and keep_button(tab) == "Keep"
  remove(tab, 50)
  expect notice(tab) == ""
  tab.click("Keep")
  expect shelved(tab) == [130, 120, 110, 100, 90, 80, 70, 60, 40, 30, 20, 10]
}

test "the shelf stops saying that it's full when the workbench's design changes" {
  set_time_limit(120s)
  full = "The shelf is full. Remove one to keep another."
  tab = open_page()
  keep_nuts(tab, [10, 30, 50, 70, 83, 95, 110, 120, 150, 180, 210, 250])
  click_all(tab, ["Ash", "Keep"])
  expect notice(tab) == full
  click_all(tab, ["Ash", "Nibble"])
  expect notice(tab) == full
  tab.click("Kept design 8, 83 mg")
  expect keep_button(tab) == "Kept" and notice(tab) == ""

  // It doesn't come back with the design, until Keep is pressed again.
  tab.click("Undo")
  expect keep_button(tab) == "Keep" and notice(tab) == ""
  tab.click("Keep")
  expect notice(tab) == full
  drag_on_sheet(tab, (30.0, 0.0), (30.0, 0.0))
  expect notice(tab) == ""
}

test "a slip on the remove button loses nothing" {
  tab = open_page()
  keep_nuts(tab, [40])
  press_remove(tab, 40)
  expect tab.is_visible("Remove this 40 mg design from the shelf?")
  if each(false, true) { tab.click("Cancel") } else { tab.press(each("escape", "enter")) }
  expect shelved(tab) == [40] and tab.count(css("dialog")) == 0
}

test "keeping and removing leave the design and its steps alone" {
  tab = open_page()
  click_all(tab, ["Ash", "Dart", "Undo", "Keep"])
  remove(tab, 100)
  expect tab.is_visible(purpose) and tab.value("Nut") == "100"
  for (button, nut) in [("Redo", "240"), ("Undo", "100"), ("Undo", "95")] {
    tab.click(button)
    expect tab.value("Nut") == nut
  }

  expect tab.is_disabled("Undo")
}

test "the keyboard can keep, choose and remove" {
  tab = open_page()
  tab.press_in("Keep", "enter")
  expect tab.is_focused("Kept")
  tab.press_in("Dart", "enter")
  tab.press_in("Keep", "space")
  for key in ["tab", "tab", "tab", "enter"] { tab.press(key) }
  expect tab.value("Nut") == "95"
  for key in ["tab", "enter"] { tab.press(key) }
  tab.press_in("Remove", "enter")
  expect shelved(tab) == [240] and tab.is_focused(css(".shelf"))
}

test "removing in one tab doesn't lose what another has kept" {
  set_time_limit(120s)
  (first, second) = (open_page(), open_page())
  keep_nuts(first, [40])
  keep_nuts(second, [80])
  remove(first, 40)
  expect shelved(open_page()) == [80]
}

test "the design that was asked about is removed, though another tab has moved it along" {
  set_time_limit(120s)
  (first, second) = (open_page(), open_page())
  keep_nuts(first, [40])
  press_remove(first, 40)
  keep_nuts(second, [80])
  first.click("Remove")
  expect shelved(first) == [80]
}

test "a tab that has missed another's designs counts them, and loses none" {
  tab = open_page()
  keep_nuts(tab, [5])
  for nut in 11..=21 { keep_unheard(tab, nut) }
  remove(tab, 5)

  // Two tabs that keep at the same moment can make it thirteen.
  count = each(12, 13)
  for nut in 22..=10 + count { keep_unheard(tab, nut) }
  keep_nuts(tab, [30])
  expect shelved(tab) == List.filled_by(count, i => 10 + count - i) and notice(tab) != ""
}

test "a stored design that can't be read is left alone, and spoils no other" {
  tab = open_page()
  keep_nuts(tab, [40])
  Stored.kept.write(tab, "\{", id: "torn")
  keep_nuts(tab, [80])
  expect shelved(tab) == [80, 40] and Stored.kept.read(tab, id: "torn") == "\{"
}

test "whatever two tabs keep and remove, both show the shelf that a plain list would give" {
  set_time_limit(240s)
  var rng = random.new(1), model = tens[..10].reversed()
  tabs = [open_page(), open_page()]
  keep_nuts(tabs[0], tens[..10])
  for _ in 0..40 {
    (tab, nut) = (tabs[rng.below(2)], 10 + 10 * rng.below(16))
    if model.has(nut) and rng.below(3) == 0 {
      remove(tab, nut)
      model.retain(other => other != nut)
    } else {
      tab.type("Nut", "{nut}")
      tab.click(if model.has(nut) { "Kept" } else { "Keep" })
      if not model.has(nut) and model.size < 12 { model.insert(0, nut) }
    }

    if rng.below(10) == 0 { tab.reload() }
    wait(100ms)
    expect shelved(tabs[0]) == model and shelved(tabs[1]) == model
  }
}

test "at 1366 by 800, a full shelf leaves the sheet, the nut and the newest note in view" {
  tab = crowded_page(:trees, (1366, 800), each(false, true))
  for part in ["h1", "#sheet", "#nut", ".notes tbody tr"] {
    box = tab.bounding_box(css(part))
    expect box.y >= 0.0 and box.y + box.height <= 800.0
  }

  expect not tab.overflows_horizontally(css(".notebook"))
}

test "at 1366 by 800, twelve distances leave the newest note in view too" {
  tab = crowded_page(:trees, (1366, 800), each(false, true))
  for nut in 239..=250 { Stored.distance.write(tab, "743", id: "{nut}") }
  wait(100ms)
  expect tab.count(css(".shelf .distance")) == 12

  // Another tab's race is no reason to stop saying that the shelf is full.
  expect notice(tab) != ""
  note = tab.bounding_box(css(".notes tbody tr"))
  expect note.y + note.height <= 800.0
}

test "a full shelf fits a phone, and a finger can keep, choose and remove" {
  tab = crowded_page(:trees, (360, 740), true)
  expect not tab.overflows_horizontally(css("html, .notebook, .shelf ul"))
  expect tab.bounding_boxes(css(".shelf li button")).all(box => min(box.width, box.height) >= 40.0)
  for button in ["Remove kept design 1, 250 mg", "Remove", "Keep", "Kept design 12, 239 mg"] {
    tab.tap(button)
  }

  expect shelved(tab)[..2] == [95, 249] and tab.value("Nut") == "239"
}

test "a double tap on the remove button doesn't answer the question that comes up beneath it" {
  tab = crowded_page(:trees, (360, 600), true)
  cross = "Remove kept design 3, 248 mg"
  tab.tap(cross)
  wait(1s)
  answer = tab.bounding_box("Remove")
  tab.tap("Cancel")
  tab.scroll_by(css(".shelf"), 0.0, tab.bounding_box(cross).y - answer.y)
  wait(1s)
  expect tab.bounding_box(cross).overlaps(answer)
  tab.point_at(cross, 5.0, 20.0)
  tab.double_click(cross)
  expect shelved(tab).size == 12 and tab.is_visible("Remove")
}

test "a shelf of the largest designs comes back hole for hole, and a removed one stays away" {
  set_time_limit(120s)
  holes = List.filled_by(200, i => Spot { x: 100 + i % 20 * 24, y: 100 - i / 20 * 28 })
  ribs = [Rib { front: 120, back: -180 }; 4]
  largest = Design { ribs, tip: Tip { x: 580, y: 0 }, nut: 250, holes }
  tab = open_page()
  reload_with(tab, largest)
  keep_nuts(tab, tens)
  remove(tab, 120)
  tab.close()

  later = open_page()
  later.click("Kept design 11, 10 mg")
  wait(1s)
  expect shelved(later) == tens[..11].reversed()
  expect last_edited(later) == Design { ..largest, nut: 10 }
}
