import test_tabs { BrowserTab, TestColor, css, wait }
import vectors { vec2 }
import ./overlook { Overlook }
import ./helpers/pixels { difference, gold, pink }
import ./helpers/races { race_of }
import ./helpers/readings { picked, result_distances, toss_count }
import ./helpers/steps { click_all, open_page, pick_only }

with test_tabs

const too_few = "A race needs two different designs. Pick another, or edit yours."

fn legend(tab: BrowserTab) -> List<Text> { tab.texts(css(".legend li > span:last-child")) }

fn can_finish(tab: BrowserTab) -> Bool { tab.attribute("Finish", "aria-disabled") != "true" }

fn flown(presets: [Preset], ticks: Int) -> Race {
  var race = race_of(presets.map(preset => preset.design()))
  for _ in 0..ticks { race.tick() }
  race
}

fn overlook_in(tab: BrowserTab, race: Race) -> Overlook {
  box = tab.bounding_box(css("#course"))
  Overlook(vec2(box.width.round(), box.height.round()), race.lanes)
}

// Each seed's tag, which unlike a ribbon is solid, is just below it until it lands.
fn expect_drawn(race: Race, tab: BrowserTab) {
  view = overlook_in(tab, race)
  for i, lane in race.lanes {
    for flight in lane.entrant.flights {
      at = view.camera(i).project(flight.motion.position)
      down = if flight.has_landed { -8.0 } else { 8.0 }
      expect tab.color_at(css("#course"), at.x, at.y + down).a == 255
    }
  }
}

test "all 48 seeds are drawn in view, in the air and on the ground, and the notes stay empty" {
  set_time_limit(180s)
  tab = open_page()
  tab.resize(each(1366, 360), 800)
  click_all(tab, ["Race", "Race Flake", "Race Dart", "Real time"])
  wait(200ms)
  tab.click("Start")
  expect legend(tab) == ["Maple 95 mg", "Ash 100 mg", "Flake 15 mg", "Dart 240 mg"]
  for seconds in 1..=6 {
    wait(1s)
    expect_drawn(flown(Preset.all[..4], seconds * 1080), tab)
  }

  expect not can_finish(tab) and toss_count(tab) == 0
}

test "a seed's tag has its lane's color, and its ribbon has its label's" {
  set_time_limit(120s)
  tab = open_page()
  tab.resize(1366, 800)
  click_all(tab, ["Race", "Real time"])
  pick_only(tab, ["Maple", "Flake"])
  wait(200ms)
  tab.click("Start")
  wait(2s)
  race = flown([Preset.maple, Preset.flake], 2160)
  view = overlook_in(tab, race)
  (green, chalk) = (TestColor { r: 155, g: 232, b: 168 }, TestColor { r: 244, g: 236, b: 223 })
  for i, (tag, ribbon) in [(green, gold), (chalk, pink)] {
    aloft = race.lanes[i].entrant.flights.filter(flight => not flight.has_landed)
    colors_at = aloft.map(flight => {
      mark = flight.ribbon[flight.ribbon.size - 40]
      [
        view.camera(i).project(flight.motion.position) + vec2(-5.0, 10.0),
        view.camera(i).project((mark.inner + mark.outer) / 2.0),
      ].map(at => tab.color_at(css("#course"), at.x, at.y))
    })

    expect colors_at.count(colors => difference(colors[0], tag) < 20) >= 4
    expect colors_at.count(colors => difference(colors[1], ribbon) < 20) >= 4
  }
}

test "a race goes at the chosen speed, stands still while paused or hidden, and Finish ends it" {
  set_time_limit(180s)
  tab = open_page()
  click_all(tab, ["Race", "Pause"])
  wait(200ms)
  tab.click("Start")
  wait(3s)
  tab.click("Pause")
  wait(2s)
  presets = [Preset.maple, Preset.ash]
  expect_drawn(flown(presets, 1080), tab)

  click_all(tab, ["Play", "Back to the trees", "Toss seeds"])
  wait(3s)
  click_all(tab, ["Race", "Pause"])
  tab.press("g")
  wait(300ms)
  expect_drawn(flown(presets, 1080), tab)

  tab.click("Finish")
  wait(200ms)
  expect not can_finish(tab)
  expect_drawn(flown(presets, 6000), tab)
}

test "Start refuses fewer than two different designs, and leaves a paused race as it is" {
  set_time_limit(120s)
  tab = open_page()
  click_all(tab, ["Race", "Start", "Pause"])
  for names in [["the workbench", "Maple"], ["Dart"], List<Text>()] {
    pick_only(tab, names)
    expect not tab.is_visible(too_few)
    tab.click("Start")
    expect tab.is_visible(too_few) and picked(tab).size == names.size
    expect legend(tab) == ["Maple 95 mg", "Ash 100 mg"]
      and can_finish(tab)
      and tab.is_visible("Play")
  }
}

test "a race uses none of the air's places, and takes no toss number" {
  set_time_limit(120s)
  tab = open_page()
  click_all(tab, ["12 seeds", "Race", "Race Flake", "Race Dart", "Start"])
  for _ in 0..4 { tab.press("t") }
  expect tab.texts(css(".recall > span")) == ["4", "3", "2", "1"]
  click_all(tab, ["Race", "Race Flake", "Start"])
  expect legend(tab) == ["Maple 95 mg", "Ash 100 mg", "Dart 240 mg"]
}

test "on a phone that's held sideways, the presets' race ends across half of the meadow" {
  set_time_limit(180s)
  tab = open_page()
  tab.resize(844, 390)
  click_all(tab, ["Race", "Race Flake", "Race Dart", "Real time"])
  wait(200ms)
  tab.click("Start")
  for seconds in 1..=6 {
    wait(1s)
    expect_drawn(flown(Preset.all[..4], seconds * 1080), tab)
  }

  expect result_distances(tab) == ["7.17 m", "5.47 m", "4.62 m", "0.56 m"]
  expect 7.91 * overlook_in(tab, flown(Preset.all[..4], 6480)).scale >= 422.0
  course = tab.bounding_box(css("#course"))
  expect course.width == 844.0 and course.y >= -1.0 and course.y + course.height <= 390.0
  click_all(tab, ["Edit a copy of D, Dart, 240 mg", "Start"])
  expect can_finish(tab)
}

test "Start stops asking for two different designs once the workbench's is edited" {
  set_time_limit(120s)
  tab = open_page()
  tab.click("Race")
  pick_only(tab, ["the workbench", "Maple"])
  tab.click("Start")
  expect tab.is_visible(too_few)
  tab.type("Nut", "120")
  expect not tab.is_visible(too_few)
  click_all(tab, ["Start", "Finish"])
  expect result_distances(tab) == ["7.17 m", "5.94 m"]
}
