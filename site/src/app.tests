import test_tabs { open_tab, wait }
import ./helpers { gold, shows_ribbon }

with test_tabs

test "tossed maples trail gold ribbons, which are gone once they've landed" {
  tab = open_tab("/")
  tab.set_frame_rate(10)
  tab.click("Toss")
  wait(6s)
  expect shows_ribbon(tab, gold, 0.45)
  wait(14s)
  expect not shows_ribbon(tab, gold, 0.45) and not shows_ribbon(tab, gold, 0.75)
}
