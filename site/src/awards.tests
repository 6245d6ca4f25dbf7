import test_tabs { css, role, wait }
import ./helpers/designs { hauler }
import ./helpers/readings { heavy_maple, noted, result_rows }
import ./helpers/steps { click_all, drag_on_sheet, open_page, race_to_the_end }
import ./helpers/stored { Stored, put_back, reload_with }

with test_tabs

test "a challenge is announced once when it's met, and is remembered" {
  tab = open_page()
  tab.click("Nibble")
  drag_on_sheet(tab, (24.0, 10.0), (24.0, -20.0))
  tab.type("Nut", "60")
  click_all(tab, ["Real time", "Toss seeds", "Toss seeds"])
  wait(5s)
  expect tab.count(css(".toast", showing: "Challenge met: Moth-eaten")) == 1
  tab.reload()
  tab.click(role(:tab, "Challenges 1/7"))
  expect tab.texts(css(".met strong")) == ["Moth-eaten"]
}

test "a heavy maple that beats only Dart, or loses to Maple, meets no challenge" {
  set_time_limit(120s)
  tab = open_page()
  tab.type("Nut", "150")
  click_all(tab, ["Keep", "Race", "Real time"])
  race_to_the_end(tab, ["kept design 1, 150 mg", "Dart"])
  expect result_rows(tab)[0] == "1 | Kept {heavy_maple}"

  click_all(tab, ["Race Dart", "Race Maple", "Start"])
  wait(1s)
  click_all(tab, ["Remove kept design 1, 150 mg", "Remove"])
  expect result_rows(tab).is_empty() and tab.count(css(".shelf li")) == 0
  wait(4s)
  expect result_rows(tab)[1] == "2 | Kept {heavy_maple}"
  expect tab.is_visible(role(:tab, "Challenges 0/7"))
}

test "Heavy hauler is met when its race ends, and is remembered with those met before" {
  set_time_limit(120s)
  tab = open_page()
  Stored.challenges.write(tab, `["dizzy"]`)
  reload_with(tab, hauler)
  click_all(tab, ["Race", "Real time", "Start"])
  wait(4500ms)
  expect tab.is_visible(role(:tab, "Challenges 1/7"))
  if each(false, true) { tab.click("Finish") } else { wait(1s) }
  expect tab.count(css(".toast", showing: "Challenge met: Heavy hauler")) == 1
  tab.reload()
  tab.click(role(:tab, "Challenges 2/7"))
  expect tab.texts(css(".met strong")) == ["Dizzy", "Heavy hauler"]
}

test "challenges that a crash took join those that an older page saved, and any met since" {
  set_time_limit(120s)
  crashed = open_page("crashed")
  Stored.challenges.write(crashed, `["dizzy", "juggler"]`)
  crashed.reload()

  tab = open_page()
  Stored.challenges.write(tab, `["butterfly"]`)
  click_all(tab, ["Flake", "12 seeds", "Real time", "Toss seeds"])
  wait(5s)
  put_back(crashed, tab)
  if each(false, true) { tab.reload() }
  tab.click(role(:tab, "Challenges 4/7"))
  expect tab.texts(css(".met strong")) == ["Mixed bag", "Dizzy", "Butterfly", "Juggler"]
}

test "Butterfly takes a handful that all flutter, and one seed isn't a handful" {
  set_time_limit(120s)
  tab = open_page(size: (1366, 800))
  click_all(tab, ["Flake", "1 seed", "Real time"])
  tab.type("Nut", "60")
  for counts in ["1 0 0", "0 1 0"] {
    tab.click("Toss seeds")
    wait(5s)
    expect noted(tab, 1)[..3].join(" ") == counts and tab.is_visible(role(:tab, "Challenges 0/7"))
  }

  click_all(tab, ["6 seeds", "Toss seeds"])
  wait(5s)
  expect noted(tab, 1) == ["0", "6", "0", "3.0 s"]
  tab.click(role(:tab, "Challenges 1/7"))
  expect tab.texts(css(".met strong")) == ["Butterfly"]
}
