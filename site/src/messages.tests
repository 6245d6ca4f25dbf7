import test_tabs { css }
import ./helpers/readings { notice, race_status }
import ./helpers/steps { click_all, open_page, remove }
import ./helpers/stored { keep_unheard }

with test_tabs

test "a refusal covers the last race's outcome, which is back after a visit to the trees" {
  set_time_limit(120s)
  tab = open_page(size: (1366, 800))
  tab.click("Race")
  expect race_status(tab) == "Pick two to four designs to race."
  click_all(tab, ["Start", "Finish", "Race Ash", "Start"])
  expect tab.texts(css(".refusal"))
    == ["A race needs two different designs. Pick another, or edit yours."]
  click_all(tab, ["Back to the trees", "Race"])
  expect race_status(tab) == "Maple wins, at 7.17 m. That’s a new champion!"
  expect tab.count(css(".refusal")) == 0
}

test "what a race couldn't store is still said after the workbench's design changes" {
  set_time_limit(120s)
  tab = open_page(size: (1366, 800))
  tab.click("Keep")
  tab.set_storage_full(true)
  click_all(tab, ["Race", "Start", "Finish"])
  said = "Maple wins, at 7.17 m. This browser wouldn’t store it as the champion. "
    + "This browser wouldn’t store a kept design’s distance."
  expect race_status(tab) == said
  tab.type("Nut", "120")
  expect race_status(tab) == said and tab.texts(css(".shelf li")) == ["95 mg"]
}

test "the shelf's message and the meadow's each outlast what ends the other" {
  set_time_limit(120s)
  tab = open_page(size: (1366, 800))
  for nut in 11..=22 { keep_unheard(tab, nut) }
  click_all(tab, ["Keep", "Race", "Race Flake", "Race Dart", "Race Lace", "Start", "Finish"])
  expect notice(tab) == "The shelf is full. Remove one to keep another."
  tab.click("Race Lace")
  remove(tab, 22)
  expect notice(tab) == ""
  expect race_status(tab) == "A race takes four at most. Unpick one to pick another."
}
