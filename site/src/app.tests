import test_tabs { css, open_blank_tab, wait }
import ./helpers { gold, open_page, shows_ribbon, toss_count }

with test_tabs

test "tossed maples trail gold ribbons, which are gone once they've landed" {
  tab = open_page()
  tab.click("Toss seeds")
  wait(6s)
  expect shows_ribbon(tab, gold, 0.45)
  tab.click("Real time")
  wait(4s)
  expect not shows_ribbon(tab, gold, 0.45) and not shows_ribbon(tab, gold, 0.75)
}

test "the page fits a phone" {
  tab = open_blank_tab()
  if each(false, true) { tab.add_touch_screen() }
  tab.resize(360, 740)
  tab.set_reduced_motion(true)
  tab.visit("/")
  tab.click("Toss and watch")
  wait(500ms)
  expect toss_count(tab) == 1 and tab.bounding_box(css("#air")).y >= -1.0
  expect not tab.overflows_horizontally(css("html"))
  expect not tab.overflows_horizontally(css(".notebook"))
  expect not tab.bounding_box(css(".close-up")).overlaps(tab.bounding_box(css("#air")))
}
