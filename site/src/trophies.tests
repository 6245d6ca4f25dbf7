import json
import test_tabs { css, role, wait }
import ./helpers { drag_on_sheet, open_page, put_back, race_to_the_end, result_rows }
import ./results { heavy_maple }
import ./helpers/designs { hauler }

with test_tabs

test "a challenge is announced once when it's met, and is remembered" {
  tab = open_page()
  tab.click("Nibble")
  drag_on_sheet(tab, (24.0, 10.0), (24.0, -20.0))
  tab.type("Nut", "60")
  for button in ["Real time", "Toss seeds", "Toss seeds"] { tab.click(button) }
  wait(5s)
  expect tab.count(css(".toast", showing: "Challenge met: Moth-eaten")) == 1
  tab.reload()
  tab.click(role(:tab, "Challenges 1/7"))
  expect tab.texts(css(".met strong")) == ["Moth-eaten"]
}

test "a heavy maple that beats only Dart, or loses to Maple, meets no challenge" {
  set_time_limit(120s)
  tab = open_page()
  tab.type("Nut", "150")
  for button in ["Keep", "Race", "Real time"] { tab.click(button) }
  race_to_the_end(tab, ["kept design 1, 150 mg", "Dart"])
  expect result_rows(tab)[0] == "1 | Kept {heavy_maple}"

  for button in ["Race Dart", "Race Maple", "Start"] { tab.click(button) }
  wait(1s)
  for button in ["Remove kept design 1, 150 mg", "Remove"] { tab.click(button) }
  expect result_rows(tab).is_empty() and tab.count(css(".shelf li")) == 0
  wait(4s)
  expect result_rows(tab)[1] == "2 | Kept {heavy_maple}"
  expect tab.is_visible(role(:tab, "Challenges 0/7"))
}

test "Heavy hauler is met when its race ends, and is remembered with those met before" {
  set_time_limit(120s)
  tab = open_page()
  tab.store(:local, "challenges", `["dizzy"]`)
  tab.store(:session, "tab-design", json.encode(hauler))
  tab.reload()
  for button in ["Race", "Real time", "Start"] { tab.click(button) }
  wait(4500ms)
  expect tab.is_visible(role(:tab, "Challenges 1/7"))
  if each(false, true) { tab.click("Finish") } else { wait(1s) }
  expect tab.count(css(".toast", showing: "Challenge met: Heavy hauler")) == 1
  tab.reload()
  tab.click(role(:tab, "Challenges 2/7"))
  expect tab.texts(css(".met strong")) == ["Dizzy", "Heavy hauler"]
}

test "challenges that a crash took join those that an older page saved, and any met since" {
  set_time_limit(120s)
  crashed = open_page("crashed")
  crashed.store(:local, "challenges", `["dizzy", "juggler"]`)
  crashed.reload()

  tab = open_page()
  tab.store(:local, "challenges", `["butterfly"]`)
  for button in ["Flake", "12 seeds", "Real time", "Toss seeds"] { tab.click(button) }
  wait(5s)
  put_back(crashed, tab)
  if each(false, true) { tab.reload() }
  tab.click(role(:tab, "Challenges 4/7"))
  expect tab.texts(css(".met strong")) == ["Mixed bag", "Dizzy", "Butterfly", "Juggler"]
}
