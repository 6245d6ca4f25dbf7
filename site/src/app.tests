import random
import test_tabs { BrowserTab, css, open_blank_tab, role, wait }
import ./presets { Preset }
import ./helpers/readings { toss_count }
import ./helpers/steps { click_all, drag_on_sheet, open_page, pick_only, race_to_the_end }
import ./helpers/stored { keep_unheard, put_back }

with test_tabs

test "the page fits a phone" {
  tab = open_page(size: (360, 740), has_touch_screen: each(false, true))
  tab.click("Toss and watch")
  wait(500ms)
  expect toss_count(tab) == 1 and tab.bounding_box(css("#air")).y >= -1.0
  expect not tab.overflows_horizontally(css("html"))
  expect not tab.overflows_horizontally(css(".notebook"))
  expect not tab.bounding_box(css(".close-up")).overlaps(tab.bounding_box(css("#air")))
}

test "nothing that's pressed at random breaks the page" {
  set_time_limit(240s)
  tab = open_page()
  tab.run_random_steps(40)
  expect tab.texts(css("h1")) == ["Spinning Seed Wings"]
}

// All that the page is said to keep: the design, the shelf, the challenges and the champion.
fn lasting_things(tab: BrowserTab) -> List<Text> {
  tab.click("Race")
  shown = tab.texts(css("output, .figures dd, .shelf li, [role=tab], .champion"))
  tab.click("Back to the trees")
  shown
}

type Deed = choose | weigh | bite | undo | keep | race | meet_challenge

test "whatever has been done, the page comes back from a crash with all that it keeps" {
  set_time_limit(240s)
  var rng = random.new(1), deeds = List<Deed>()
  for _ in 0..2 { deeds.extend(Deed.all) }
  rng.shuffle(edit deeds)
  tab = open_page()
  click_all(tab, ["Nibble", "12 seeds", "Real time"])
  for i, deed in deeds {
    match deed {
      :choose => tab.click(Preset.all[rng.below(Preset.all.size)].label)
      :weigh => {
        tab.type("Nut", "{5 + rng.below(240)}")
        tab.focus("Gust")
      }
      :bite => drag_on_sheet(tab, (20.0, 0.0), (20.0 + F64(i), 0.0))
      :undo => tab.press("ctrl+z")
      :keep => tab.click(css(".keep"))
      :race => {
        tab.click("Race")
        race_to_the_end(tab, ["the workbench", "Dart", "Flake"])
        tab.click("Back to the trees")
      }
      :meet_challenge => {
        click_all(tab, ["Flake", "Toss seeds"])
        wait(5s)
        expect not tab.is_visible(role(:tab, "Challenges 0/7"))
      }
    }

    wait(1s)
    reopened = open_page("after crash {i}")
    put_back(tab, reopened)
    expect (deed, lasting_things(reopened)) == (deed, lasting_things(tab))
    reopened.close()
  }
}

type Refused = full_shelf | full_browser | lone_entrant

// Everything that the page is saying in a status line.
fn statuses(tab: BrowserTab) -> List<Text> {
  tab.texts(css(".shelf [role=status], .controls [role=status]"))
}

test "whatever was said of the workbench's design is unsaid when it changes, in any way" {
  set_time_limit(240s)
  refused = each(Refused.all)
  tab = open_page()
  tab.resize(1366, 1000)
  tab.click("Race")
  pick_only(tab, ["the workbench"])
  for nut in 11..=(if refused == :full_shelf { 22 } else { 11 }) { keep_unheard(tab, nut) }
  tab.set_storage_full(refused == :full_browser)
  at_rest = statuses(tab)
  for way in 0..8 {
    tab.click(if refused == :lone_entrant { "Start" } else { "Keep" })
    said = statuses(tab)
    tab.press(["s", "s", "s", "n", "m", "s", "s", "s"][way])
    expect said != at_rest and statuses(tab) == said
    match way {
      0 => tab.click("Ash")
      1 => tab.press_in("Nut", "right")
      2 => drag_on_sheet(tab, (46.0, 0.0), (50.0, 0.0))
      3 | 4 => drag_on_sheet(tab, (25.0, 0.0), (25.0, 0.0))
      5 => tab.click("Undo")
      6 => tab.click("Redo")
      else => tab.press_in("Wing tip", "left")
    }

    expect (way, statuses(tab)) == (way, at_rest)
  }
}
