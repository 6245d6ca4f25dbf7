import random
import test_tabs { BrowserTab, css, open_blank_tab, role, wait }
import ./helpers { drag_on_sheet, open_page, put_back, race_to_the_end, toss_count }
import ./presets { Preset }

with test_tabs

test "the page fits a phone" {
  tab = open_blank_tab()
  if each(false, true) { tab.add_touch_screen() }
  tab.resize(360, 740)
  tab.set_reduced_motion(true)
  tab.visit("/")
  tab.click("Toss and watch")
  wait(500ms)
  expect toss_count(tab) == 1 and tab.bounding_box(css("#air")).y >= -1.0
  expect not tab.overflows_horizontally(css("html"))
  expect not tab.overflows_horizontally(css(".notebook"))
  expect not tab.bounding_box(css(".close-up")).overlaps(tab.bounding_box(css("#air")))
}

test "nothing that's pressed at random breaks the page" {
  set_time_limit(240s)
  tab = open_page()
  tab.run_random_steps(40)
  expect tab.texts(css("h1")) == ["Spinning Seed Wings"]
}

// All that the page is said to keep: the design, the shelf, the challenges and the champion.
fn lasting_things(tab: BrowserTab) -> List<Text> {
  tab.click("Race")
  shown = tab.texts(css("output, .figures dd, .shelf li, [role=tab], .champion"))
  tab.click("Back to the trees")
  shown
}

type Deed = choose | weigh | bite | undo | keep | race | meet_challenge

test "whatever has been done, the page comes back from a crash with all that it keeps" {
  set_time_limit(240s)
  var rng = random.new(1), deeds = List<Deed>()
  for _ in 0..2 { deeds.extend(Deed.all) }
  rng.shuffle(edit deeds)
  tab = open_page()
  for button in ["Nibble", "12 seeds", "Real time"] { tab.click(button) }
  for i, deed in deeds {
    match deed {
      :choose => tab.click(Preset.all[rng.below(Preset.all.size)].label)
      :weigh => {
        tab.type("Nut", "{5 + rng.below(240)}")
        tab.focus("Gust")
      }
      :bite => drag_on_sheet(tab, (20.0, 0.0), (20.0 + F64(i), 0.0))
      :undo => tab.press("ctrl+z")
      :keep => tab.click(css(".keep"))
      :race => {
        tab.click("Race")
        race_to_the_end(tab, ["the workbench", "Dart", "Flake"])
        tab.click("Back to the trees")
      }
      :meet_challenge => {
        for button in ["Flake", "Toss seeds"] { tab.click(button) }
        wait(5s)
        expect not tab.is_visible(role(:tab, "Challenges 0/7"))
      }
    }

    wait(1s)
    reopened = open_page("after crash {i}")
    put_back(tab, reopened)
    expect (deed, lasting_things(reopened)) == (deed, lasting_things(tab))
    reopened.close()
  }
}
