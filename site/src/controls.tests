import test_tabs { open_tab, wait }
import ./helpers/readings { noted, noted_seconds, toss_count }
import ./helpers/steps { open_page }

with test_tabs

test "the page opens with a toss, unless less motion was asked for" {
  expect toss_count(open_tab("/")) == 1
  expect toss_count(open_page()) == 0
}

test "a toss has as many seeds as were chosen" {
  tab = open_page()
  for (label, count) in [("1 seed", 1), ("12 seeds", 12)] {
    tab.click(label)
    tab.click("Toss seeds")
    wait(1s)
    expect noted(tab, 1)[..3].sum(cell => cell.to_int() else 0) == count
  }
}

test "time passes at the chosen speed, and not while it's paused" {
  tab = open_page()
  tab.click("Real time")
  tab.click("Toss seeds")
  wait(1s)
  start = noted_seconds(tab)
  tab.click("Pause")
  wait(1s)
  tab.click("Play")
  wait(500ms)
  expect noted_seconds(tab).is_near(start + 0.5, 0.01)
  tab.click("Slower")
  wait(1800ms)
  expect noted_seconds(tab).is_near(start + 0.6, 0.01)
}

test "a toss into full air is refused, with a reason" {
  tab = open_page()
  tab.click("12 seeds")
  for _ in 0..6 { tab.click("Toss seeds") }
  expect toss_count(tab) == 4 and tab.is_visible("The air is full. Let some seeds land first.")
}

test "a gust keeps the seeds up for longer than their 4.1 s" {
  tab = open_page()
  tab.click("Real time")
  tab.click("Toss seeds")
  wait(2s)
  tab.click("Gust")
  wait(4s)
  expect noted_seconds(tab) > 5.0
}
