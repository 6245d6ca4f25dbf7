import test_tabs { css, wait }
import ./helpers/pixels { shows_wing_at }
import ./helpers/readings { picked }
import ./helpers/steps { click_all, open_page }

with test_tabs

const too_many = "A race takes four at most. Unpick one to pick another."

test "the first picks depend on what's held when Race is first pressed, and then they stay" {
  set_time_limit(120s)
  (held, rival) = each(("Maple", "Ash"), ("Dart", "Maple"))
  tab = open_page()
  click_all(tab, [held, "Race"])
  expect picked(tab) == ["Workbench", rival]
  click_all(tab, ["Back to the trees", "Flake", "Race"])
  expect picked(tab) == ["Workbench", rival]
}

test "a fifth pick is refused until one is unpicked" {
  tab = open_page()
  tab.click("Race")
  for name in ["Flake", "Dart", "Lace"] { tab.press_in("Race {name}", "space") }
  expect picked(tab) == ["Workbench", "Ash", "Flake", "Dart"] and tab.is_visible(too_many)

  // An edit makes no room.
  tab.type("Nut", "120")
  expect tab.is_visible(too_many)
  for name in ["Ash", "Lace"] { tab.press_in("Race {name}", "enter") }
  expect picked(tab) == ["Workbench", "Flake", "Dart", "Lace"] and not tab.is_visible(too_many)
}

test "a pick follows its design along the shelf, and makes room when that's removed in any tab" {
  set_time_limit(120s)
  tab = open_page()
  click_all(tab, ["Race", "Keep", "Race kept design 1, 95 mg", "Race Dart", "Flake", "Keep"])

  expect picked(tab) == ["Workbench", "Ash", "Dart", "95 mg"]
  remover = if each(false, true) { open_page() } else { tab }
  click_all(remover, ["Remove kept design 2, 95 mg", "Remove"])
  wait(100ms)
  expect picked(tab) == ["Workbench", "Ash", "Dart"]
  tab.click("Race Lace")
  expect picked(tab) == ["Workbench", "Ash", "Dart", "Lace"]
}

test "the workbench's picture follows its edits" {
  tab = open_page()
  tab.click("Race")
  picture = css(".picker button:first-child canvas")
  expect not shows_wing_at(tab, 20.0, 7.0, picture: picture)
  tab.click("Flake")
  expect shows_wing_at(tab, 20.0, 7.0, picture: picture)
}
