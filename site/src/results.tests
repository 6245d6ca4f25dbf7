import test_tabs { BrowserTab, css, open_blank_tab, wait }
import vectors { vec2 }
import ./design { Design, Rib, Spot, Tip }
import ./keeping { Kept }
import ./overlook
import ./helpers/designs { bare_nut }
import ./helpers/pixels { shows_wing_at }
import ./helpers/races { figures_alone }
import ./helpers/readings {
  chosen_preset, figures, heavy_maple, picked, result_distances, result_rows, toss_count,
}
import ./helpers/steps {
  click_all, crowded_page, drag_on_sheet, keep_nuts, open_page, pick_only, race_to_the_end,
}
import ./helpers/stored { store_kept }

with test_tabs

// Each row lacks only its place. entrant.tests checks these figures by other means.
const maple = "Maple 95 mg | 7.17 m 0.67 to 7.91 m | 3.7 s | 91% | 7% | 2%"
const ash = "Ash 100 mg | 5.47 m 0.57 to 7.08 m | 3.0 s | 87% | 8% | 5%"
const flake = "Flake 15 mg | 4.62 m 1.26 to 5.52 m | 2.5 s | 12% | 85% | 3%"
const dart = "Dart 240 mg | 0.56 m 0.35 to 1.12 m | 0.9 s | 7% | 34% | 59%"

test "the results come once all have landed, with the farthest first" {
  set_time_limit(120s)
  tab = open_page()
  tab.click("Race")
  expect picked(tab) == ["Workbench", "Ash"]
  click_all(tab, ["Race Dart", "Race Flake", "Real time", "Start"])
  wait(3500ms)
  expect result_rows(tab).is_empty()
  wait(1500ms)
  expect result_rows(tab) == ["1 | {maple}", "2 | {ash}", "3 | {flake}", "4 | {dart}"]
  expect tab.texts(css(".results .tag")) == ["A", "B", "D", "C"]
  expect tab.is_visible("Maple wins, at 7.17 m. That’s a new champion!") and toss_count(tab) == 0
  (third, fourth) = (css(".results tr:nth-child(3) canvas"), css(".results tr:nth-child(4) canvas"))
  expect shows_wing_at(tab, 20.0, 6.0, picture: third)
    and not shows_wing_at(tab, 20.0, 6.0, picture: fourth)
}

test "four bare nuts all dive, and the two that read the same share second place" {
  set_time_limit(120s)
  tab = open_page()
  tab.type("Nut", "5")
  tab.click("Nibble")
  for hole in bare_nut(5).holes {
    at = (F64(hole.x) / 10.0, F64(hole.y) / 10.0)
    drag_on_sheet(tab, at, at)
  }

  expect figures(tab)[1] == "0 mm²"
  for nut in ["5", "96", "99", "150"] {
    tab.type("Nut", nut)
    tab.click("Keep")
  }

  tab.click("Race")
  race_to_the_end(tab, [
    "kept design 1, 150 mg",
    "kept design 3, 96 mg",
    "kept design 2, 99 mg",
    "kept design 4, 5 mg",
  ])
  expect result_rows(tab) == [
    "1 | Kept 5 mg | 0.91 m 0.91 to 0.91 m | 1.0 s | 0% | 0% | 100%",
    "2 | Kept 99 mg | 0.37 m 0.37 to 0.37 m | 0.9 s | 0% | 0% | 100%",
    "2 | Kept 96 mg | 0.37 m 0.37 to 0.37 m | 0.9 s | 0% | 0% | 100%",
    "4 | Kept 150 mg | 0.32 m 0.32 to 0.32 m | 0.9 s | 0% | 0% | 100%",
  ]

  race_to_the_end(tab, ["kept design 3, 96 mg, 0.37 m", "kept design 2, 99 mg, 0.37 m"])
  expect tab.is_visible("It’s a tie, at 0.37 m.")
}

test "the winner's letter is given just when another entrant has its name" {
  set_time_limit(120s)
  tab = open_page()
  keep_nuts(tab, [83, 150])
  tab.click("Race")
  (heavy, light) = ("kept design 1, 150 mg", "kept design 2, 83 mg")
  (names, outcome): (List<Text>, Text) = each(
    ([heavy, "Maple", light], "Kept (C) wins, at 7.43 m."),
    (["Maple", light], "Kept wins, at 7.43 m."),
  )

  race_to_the_end(tab, names)
  expect tab.is_visible("{outcome} That’s a new champion!")
}

test "two losers that share a name add no letter to the winner's" {
  set_time_limit(120s)
  tab = open_page()
  keep_nuts(tab, [120, 150])
  tab.click("Race")
  race_to_the_end(tab, ["kept design 1, 150 mg", "kept design 2, 120 mg", "Maple"])
  expect tab.is_visible("Maple wins, at 7.17 m. That’s a new champion!")
}

test "the figures owe nothing to tosses, gusts, rivals, the speed, pauses, Finish or the screen" {
  set_time_limit(180s)
  tab = open_page()
  click_all(tab, ["Toss seeds", "Toss seeds", "Toss seeds", "Gust", "Race", "Slower"])

  pick_only(tab, ["Dart", "the workbench"])
  tab.click("Start")
  wait(1s)
  tab.press("g")
  click_all(tab, ["Pause", "Finish"])
  expect result_rows(tab) == ["1 | {maple}", "2 | {dart}"]

  tab.resize(360, 740)
  tab.reload()
  tab.set_frame_rate(7)
  click_all(tab, ["Race", "Real time"])
  expect result_rows(tab).is_empty()
  click_all(tab, ["Race Ash", "Race Dart", "Start"])
  wait(7s)
  expect result_rows(tab) == ["1 | {maple}", "2 | {dart}"]
}

test "a race keeps the design that it started with, and its picture edits a copy in one step" {
  set_time_limit(120s)
  tab = open_page()
  click_all(tab, ["Race", "Real time", "Race Ash", "Race Maple", "Start"])
  expect tab.is_visible("A race needs two different designs. Pick another, or edit yours.")
  tab.type("Nut", "150")
  tab.click("Start")
  wait(1s)
  tab.click("Ash")
  wait(4s)
  rows = ["1 | {maple}", "2 | Workbench {heavy_maple}"]
  expect result_rows(tab) == rows

  tab.press_in("Edit a copy of A, Workbench, 150 mg", "enter")
  expect tab.value("Nut") == "150" and figures(tab)[1] == "525 mm²"
  tab.click("Undo")
  expect chosen_preset(tab) == ["Ash"] and result_rows(tab) == rows

  click_all(tab, ["Dart", "Start"])
  expect result_rows(tab).is_empty()
  tab.click("Finish")
  expect result_rows(tab) == ["1 | {maple}", "2 | {dart}"]
}

test "the results outlast a refused start and a visit to the trees" {
  set_time_limit(120s)
  tab = open_page()
  click_all(tab, ["Race", "Start", "Finish", "Ash", "Start", "Back to the trees", "Toss seeds"])

  wait(1s)
  tab.click("Race")
  expect result_rows(tab) == ["1 | {maple}", "2 | {ash}"]
}

test "at 1366 by 800, the sheet, the meadow, Start and four results show, and hide no seed" {
  set_time_limit(120s)
  tab = crowded_page(:meadow, (1366, 800), each(false, true))
  last_row = ".results tbody tr:last-child"
  for target in [css("#sheet"), css("#course"), "Start", css(last_row)] {
    box = tab.bounding_box(target)
    expect box.y >= 0.0 and box.y + box.height <= 800.0 and box.x + box.width <= 1366.0
  }

  (card, row) = (tab.bounding_box(css(".results")), tab.bounding_box(css(last_row)))
  expect row.y + row.height <= card.y + card.height
  expect_results_clear_of_lanes(tab)
}

// overlook.tests has it that each seed lands in its lane.
fn expect_results_clear_of_lanes(tab: BrowserTab) {
  (card, course) = (tab.bounding_box(css(".results")), tab.bounding_box(css("#course")))
  lanes_top = course.y + overlook.far_edge(vec2(course.width, course.height))
  expect card.y + card.height <= lanes_top - 19.0 or card.y >= course.y + course.height - 0.5
}

test "the meadow and its results fit a phone, either way up, and a small window" {
  set_time_limit(180s)
  (width, height) = each((360, 740), (740, 360), (880, 640))
  tab = crowded_page(:meadow, (width, height), true)
  for part in ["html", ".results", ".legend", ".controls"] {
    if tab.is_visible(css(part)) { expect not tab.overflows_horizontally(css(part)) }
  }

  buttons = tab.bounding_boxes(css(".picker button, .entrant"))
  expect buttons.all(box => min(box.width, box.height) >= 40.0)
  expect_results_clear_of_lanes(tab)
  tab.tap("Edit a copy of C, Flake, 15 mg")
  expect tab.value("Nut") == "15"
  for button in ["Race Dart", "Race kept design 12, 239 mg, 10.00 m"] { tab.tap(button) }
  expect picked(tab).has("239 mg 10.00 m")
  tab.tap("Start")
  wait(500ms)
  (course, finish) = (tab.bounding_box(css("#course")), tab.bounding_box("Finish"))
  if height > 360 { expect finish.y + finish.height <= F64(height) }
  expect course.y >= -1.0
    and course.y + course.height <= F64(height) + 1.0
    and course.height >= 200.0
}

test "four of the largest designs race from a shelf that's full of them" {
  set_time_limit(240s)
  holes = List.filled_by(200, i => Spot { x: 100 + i % 20 * 24, y: -80 - i / 20 * 10 })
  ribs = [Rib { front: 120, back: -180 }; 4]
  largest = Design { ribs, tip: Tip { x: 580, y: 120 }, nut: 250, holes }
  tab = open_page()
  for nut in 139..=150 {
    store_kept(tab, Kept { id: "{nut}", number: -nut, design: Design { ..largest, nut } })
  }

  tab.click("Race")
  race_to_the_end(tab, [
    "kept design 1, 139 mg",
    "kept design 2, 140 mg",
    "kept design 3, 141 mg",
    "kept design 4, 142 mg",
  ])
  distances = [139, 140, 141, 142].map(nut => figures_alone(Design { ..largest, nut }).distance)
  expect result_distances(tab) == distances.sorted().reversed().map(it => "{meters_text(it)} m")
  expect tab.texts(css(".shelf .distance")) == distances.map(it => "{meters_text(it)} m")
}
