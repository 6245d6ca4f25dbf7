import test_tabs { css, wait }
import ./helpers/pixels { air_pixel }
import ./helpers/readings { noted_seconds, toss_count }
import ./helpers/steps { click_all, open_page, point_in_air }

with test_tabs

test "a click on the handful tosses it, and a click elsewhere doesn't" {
  tab = open_page()
  for (x, expected) in [(-0.6, 0), (0.2, 1)] {
    point_in_air(tab, x, 2.7)
    tab.pointer_down()
    tab.pointer_up()
    expect toss_count(tab) == expected
  }
}

test "seeds that are carried down and let go have only a short way to fall" {
  tab = open_page()
  point_in_air(tab, 0.2, 2.7)
  tab.pointer_down()
  point_in_air(tab, 0.2, 0.7)
  wait(1s)
  expect toss_count(tab) == 0
  tab.pointer_up()
  wait(5s)
  expect 0.4 <= noted_seconds(tab) <= 1.0
}

test "a flick sends a seed the way that the pointer was going" {
  (step, motion) = each((0.1, "Rising"), (-0.1, "Sinking"))
  tab = open_page()
  tab.click("1 seed")
  point_in_air(tab, 0.2, 2.7)
  tab.pointer_down()
  for i in 1..=4 { point_in_air(tab, 0.2, 2.7 + step * F64(i)) }
  tab.pointer_up()
  expect tab.is_visible(motion)
}

test "a touch that's interrupted throws nothing" {
  tab = open_page()
  (x, y) = air_pixel(tab, 0.2, 2.7)
  tab.finger_down(css("#air"), x, y)
  tab.finger_move(css("#air"), x + 90.0, y)
  tab.cancel_touch()
  expect toss_count(tab) == 0
  tab.finger_down(css("#air"), x, y)
  tab.finger_up()
  expect toss_count(tab) == 1
}

test "holding the pointer under the seeds keeps them up, until it's let go" {
  set_time_limit(120s)
  tab = open_page()
  tab.click("Real time")
  tab.click("Toss seeds")
  point_in_air(tab, 0.2, 3.2)
  tab.pointer_down()
  point_in_air(tab, 0.2, 1.0)
  wait(5s)
  tab.pointer_up()
  wait(4s)

  // Left alone, the last of these would land after 4.1 s.
  expect 5.5 < noted_seconds(tab) < 8.5
}

test "a stray touch that's interrupted doesn't knock the handful from the mouse" {
  tab = open_page()
  point_in_air(tab, 0.2, 2.7)
  tab.pointer_down()
  (x, y) = air_pixel(tab, 1.0, 1.0)
  tab.finger_down(css("#air"), x, y)
  tab.cancel_touch()
  tab.pointer_up()
  expect toss_count(tab) == 1
}

type Stray = absent | lifted | interrupted

// The mouse carries the handful down or holds a fan there, while a finger comes and goes.
fn fall_despite(stray: Stray, pressed_at: F64) -> List<Text> {
  tab = open_page()
  click_all(tab, ["1 seed", "Real time", "Toss seeds", "Pause"])
  point_in_air(tab, 0.2, pressed_at)
  tab.pointer_down()
  point_in_air(tab, 0.2, 1.5)
  if stray != :absent {
    (x, y) = air_pixel(tab, 0.2, 2.7)
    tab.finger_down(css("#air"), x, y)
    tab.finger_move(css("#air"), x + 200.0, y)
    if stray == :lifted { tab.finger_up() } else { tab.cancel_touch() }
  }

  wait(1s)
  tab.press("p")
  wait(2s)
  tab.pointer_up()
  wait(4s)
  tab.texts(css(".notes tbody tr, .close-up dd"))
}

test "nothing that a second pointer does disturbs what the first one holds" {
  set_time_limit(180s)
  pressed_at = each(2.7, 1.4)
  undisturbed = fall_despite(:absent, pressed_at)
  expect fall_despite(:lifted, pressed_at) == undisturbed
  expect fall_despite(:interrupted, pressed_at) == undisturbed
}
