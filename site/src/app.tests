import test_tabs { css, open_blank_tab, wait }
import ./helpers { open_page, toss_count }

with test_tabs

test "the page fits a phone" {
  tab = open_blank_tab()
  if each(false, true) { tab.add_touch_screen() }
  tab.resize(360, 740)
  tab.set_reduced_motion(true)
  tab.visit("/")
  tab.click("Toss and watch")
  wait(500ms)
  expect toss_count(tab) == 1 and tab.bounding_box(css("#air")).y >= -1.0
  expect not tab.overflows_horizontally(css("html"))
  expect not tab.overflows_horizontally(css(".notebook"))
  expect not tab.bounding_box(css(".close-up")).overlaps(tab.bounding_box(css("#air")))
}

test "nothing that's pressed at random breaks the page" {
  set_time_limit(240s)
  tab = open_page()
  tab.run_random_steps(40)
  expect tab.texts(css("h1")) == ["Spinning Seed Wings"]
}
