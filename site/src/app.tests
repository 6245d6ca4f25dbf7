import test_tabs { wait }
import ./helpers { gold, open_page, shows_ribbon }

with test_tabs

test "tossed maples trail gold ribbons, which are gone once they've landed" {
  tab = open_page()
  tab.click("Toss seeds")
  wait(6s)
  expect shows_ribbon(tab, gold, 0.45)
  tab.click("Real time")
  wait(4s)
  expect not shows_ribbon(tab, gold, 0.45) and not shows_ribbon(tab, gold, 0.75)
}
