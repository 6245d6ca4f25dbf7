import test_tabs { css, role, wait }
import ./helpers { drag_on_sheet, open_page }

with test_tabs

test "a challenge is announced once when it's met, and is remembered" {
  tab = open_page()
  tab.click("Nibble")
  drag_on_sheet(tab, (24.0, 10.0), (24.0, -20.0))
  tab.type("Nut", "60")
  for button in ["Real time", "Toss seeds", "Toss seeds"] { tab.click(button) }
  wait(5s)
  expect tab.count(css(".toast", showing: "Challenge met: Moth-eaten")) == 1
  tab.reload()
  tab.click(role(:tab, "Challenges 1/6"))
  expect tab.texts(css(".met strong")) == ["Moth-eaten"]
}
