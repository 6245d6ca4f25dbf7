import test_tabs { BrowserTab, css, wait }
import ./helpers/pixels { shows_wing_at }
import ./helpers/readings { picked, race_status, result_rows }
import ./helpers/steps { click_all, open_page, pick_only, race_to_the_end }
import ./helpers/stored { Stored, crown_unheard }

with test_tabs

fn open_meadow() -> BrowserTab {
  tab = open_page()
  tab.click("Race")
  tab
}

fn shown(tab: BrowserTab) -> List<Text> { tab.texts(css(".picker .champion")) }

test "the champion is the best of any finished race in any tab, and races as it did" {
  set_time_limit(240s)
  (first, second) = (open_meadow(), open_meadow())
  expect shown(first).is_empty()
  race_to_the_end(first, ["Flake", "Dart"])
  expect shown(first) == ["Champion 4.62 m"]
  expect race_status(first) == "Flake wins, at 4.62 m. That’s a new champion!"
  expect shows_wing_at(first, 20.0, 7.0, picture: css(".champion canvas"))

  pick_only(first, ["Maple", "Dart"])
  first.click("Start")
  race_to_the_end(first, ["Flake", "Dart"])
  expect shown(first) == ["Champion 4.62 m"] and race_status(first) == "Flake wins, at 4.62 m."

  race_to_the_end(second, ["Maple", "Dart"])
  wait(100ms)
  expect shown(first) == ["Champion 7.17 m"]
  expect not shows_wing_at(first, 20.0, 7.0, picture: css(".champion canvas"))
  race_to_the_end(first, ["Ash", "Dart"])
  for tab in [first, second] { tab.close() }

  third = open_meadow()
  expect shown(third) == ["Champion 7.17 m"]
  race_to_the_end(third, ["the champion, 95 mg, 7.17 m", "Dart"])
  expect result_rows(third)[0].starts_with("1 | Maple 95 mg | 7.17 m ")
  expect third.count(css(".shelf li")) == 0
    and third.stored_keys(:unsent) == [Stored.champion.key(id: "717")]
}

test "only a distance that reads greater replaces one that this tab hasn't heard of" {
  set_time_limit(120s)
  (centimeters, name) =
    each((461, "15 mg, 4.62 m"), (462, "100 mg, 4.62 m"), (463, "100 mg, 4.63 m"))
  tab = open_meadow()
  crown_unheard(tab, :ash, centimeters)
  race_to_the_end(tab, ["Flake", "Dart"])
  expect tab.name_of(css(".champion")) == "Race the champion, {name}"
}

test "when two tabs race at once, the farther winner is the champion in both" {
  set_time_limit(180s)
  tabs = [open_meadow(), open_meadow()]
  winners = each(["Lace", "Maple"], ["Maple", "Lace"])
  for i, tab in tabs {
    tab.click("Real time")
    pick_only(tab, [winners[i], "Dart"])
  }

  for tab in tabs { tab.click("Start") }
  wait(6s)
  for tab in tabs { expect shown(tab) == ["Champion 7.17 m"] }
}

test "a lesser champion that's stored late, or one that can't be read, displaces nothing" {
  tab = open_meadow()
  crown_unheard(tab, :maple, 1000)
  crown_unheard(tab, :ash, 999)
  Stored.champion.write(tab, "\{", id: "2000")
  wait(100ms)
  expect shown(tab) == ["Champion 10.00 m"]
}

test "a champion that the browser won't store isn't shown, and the old one stays" {
  set_time_limit(120s)
  tab = open_meadow()
  race_to_the_end(tab, ["Flake", "Dart"])
  tab.set_storage_full(true)
  pick_only(tab, ["Ash", "Dart"])

  // It says so even if a second start was refused meanwhile.
  click_all(tab, ["Start", "Race Dart", "Start", "Finish"])
  expect race_status(tab) == "Ash wins, at 5.47 m. This browser wouldn’t store it as the champion."
  expect shown(tab) == ["Champion 4.62 m"] and result_rows(tab).size == 2

  tab.set_storage_full(false)
  click_all(tab, ["Race Dart", "Start", "Finish"])
  expect shown(tab) == ["Champion 5.47 m"]
}

test "a pick of the champion follows the title" {
  set_time_limit(120s)
  tab = open_meadow()
  race_to_the_end(tab, ["Flake", "Dart"])
  race_to_the_end(tab, ["the champion, 15 mg, 4.62 m", "the workbench"])
  expect picked(tab) == ["Champion 7.17 m", "Workbench"]
  click_all(tab, ["Dart", "Start", "Finish"])
  expect result_rows(tab)[0].starts_with("1 | Maple 95 mg | 7.17 m ")
}
