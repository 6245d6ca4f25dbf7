import test_tabs { BrowserTab, css, wait }
import ./presets { Preset }
import ./toss
import ./helpers/pixels { seed_pixel }
import ./helpers/readings { noted_seconds, race_status, result_rows, toss_count }
import ./helpers/steps { click_all, open_page, point_in_air }
import ./helpers/tosses { flown_for, landed }

with test_tabs

fn is_in_meadow(tab: BrowserTab) -> Bool {
  expect tab.count(css("#course, #air")) == 1
  tab.count(css("#course")) == 1
}

test "the keyboard goes to the meadow and back" {
  tab = open_page()
  tab.press_in("Race", "enter")
  expect is_in_meadow(tab) and tab.is_focused("Back to the trees")
  tab.press("enter")
  expect not is_in_meadow(tab) and tab.is_focused("Race")
}

test "any way of tossing returns to the trees, and tosses" {
  tab = open_page()
  tab.resize(390, 800)
  tab.click("Race")
  if each(false, true) { tab.press("t") } else { tab.click("Toss and watch") }
  expect not is_in_meadow(tab) and toss_count(tab) == 1
}

test "the trees stand still through a race, feel no gust, and go on from there" {
  set_time_limit(120s)
  tab = open_page()
  click_all(tab, ["Real time", "Toss seeds"])
  wait(1s)
  tab.click("Pause")
  seconds = noted_seconds(tab)
  click_all(tab, ["Play", "Race", "Start"])
  tab.press("g")
  wait(5s)
  rows = result_rows(tab)
  expect rows.size == 2 and noted_seconds(tab) == seconds and tab.count(css(".close-up")) == 0

  click_all(tab, ["Back to the trees", "Pause"])
  wait(300ms)
  expect_drawn(flown_for(seconds, Preset.maple.design(), 6, 1), tab)
  tab.click("Play")
  wait(5s)
  expect_drawn(landed(Preset.maple.design(), 6, 1), tab)

  tab.click("Race")
  expect result_rows(tab) == rows
  tab.press("t")
  expect not is_in_meadow(tab) and tab.texts(css(".recall > span")) == ["2", "1"]
}

fn expect_drawn(thrown: toss.Toss, tab: BrowserTab) {
  expect noted_seconds(tab) == thrown.longest_seconds()
  for seed in thrown.flights {
    (x, y) = seed_pixel(tab, seed)
    expect tab.color_at(css("#air"), x, y).a > 150
  }
}

test "each scene has its own Pause" {
  tab = open_page()
  click_all(tab, ["Pause", "Race"])
  expect tab.is_visible("Pause")
  click_all(tab, ["Real time", "Back to the trees"])
  expect tab.is_visible("Play")
}

test "a fan that's held while leaving the trees isn't still blowing on return" {
  tab = open_page()
  tab.click("Real time")
  point_in_air(tab, 0.2, 1.5)
  tab.pointer_down()
  tab.press_in("Race", "enter")
  tab.pointer_up()
  tab.press("t")
  wait(6s)
  expect_drawn(landed(Preset.maple.design(), 6, 1), tab)
}

test "at two frames a second, each moves the seeds on by 0.1 s, in either scene" {
  set_time_limit(120s)
  tab = open_page(size: (1366, 800))
  tab.set_frame_rate(2)
  tab.click("Real time")
  wait(1s)
  tab.click("Toss seeds")
  wait(5s)
  expect noted_seconds(tab) == 1.0
  click_all(tab, ["Race", "Start"])
  wait(15s)
  expect race_status(tab) == "A breeze of 2 m/s carries twelve seeds of each."
  wait(10s)
  expect race_status(tab) == "Maple wins, at 7.17 m. That’s a new champion!"
}
