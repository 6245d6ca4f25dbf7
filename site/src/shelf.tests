import test_tabs { BrowserTab, css, wait }
import ./helpers { drag_on_sheet, figures, open_page, shows_wing_at }

with test_tabs

const purpose = "Keep puts a copy of your design here, so that you can come back to it."

// The nuts' weights, as the shelf shows them.
pub fn shelved(tab: BrowserTab) -> List<Int> {
  tab.texts(css(".shelf li")).map(text => {
    text.strip_suffix(" mg")?.to_int() else panic("{text} isn't a weight")
  })
}

pub fn keep_nuts(tab: BrowserTab, nuts: [Int]) {
  for nut in nuts {
    tab.type("Nut", "{nut}")
    tab.click("Keep")
  }
}

fn keep_button(tab: BrowserTab) -> Text { tab.texts(css(".keep")).join("") }

pub fn notice(tab: BrowserTab) -> Text { tab.texts(css(".shelf [role=status]")).join("") }

test "a kept design outlasts a reload, and choosing it is one step to undo" {
  set_time_limit(120s)
  tab = open_page()
  expect tab.is_visible(purpose)
  tab.type("Nut", "120")
  tab.click("Nibble")
  drag_on_sheet(tab, (30.0, -5.0), (30.0, -5.0))
  earlier = figures(tab)
  for button in ["Keep", "Kept"] { tab.click(button) }
  expect shelved(tab) == [120] and keep_button(tab) == "Kept" and notice(tab) == ""
  expect not tab.is_visible(purpose)

  tab.click("Ash")
  tab.reload()
  tab.click("Kept design 1, 120 mg")
  expect tab.value("Nut") == "120" and figures(tab) == earlier
  expect not shows_wing_at(tab, 30.0, -5.0) and shows_wing_at(tab, 33.0, -5.0)
  tab.click("Undo")
  expect tab.texts(css(".presets [aria-pressed=true]")) == ["Ash"] and tab.is_disabled("Undo")
}

test "the button reads Kept just while the design is on the shelf, which edits leave alone" {
  tab = open_page()
  keep_nuts(tab, [120])
  tab.type("Nut", "60")
  expect keep_button(tab) == "Keep" and shelved(tab) == [120]
  tab.type("Nut", "120")
  expect keep_button(tab) == "Kept"
}

// Whether a picture on the shelf has wing at a place in millimeters. The first picture is 1.
fn pictures_wing_at(tab: BrowserTab, place: Int, x_mm: F64, y_mm: F64) -> Bool {
  picture = css(".shelf li:nth-child({place}) canvas")
  scale = tab.bounding_box(picture).width / 70.0
  tab.color_at(picture, (8.0 + x_mm) * scale, (16.0 - y_mm) * scale).a > 200
}

test "each design has its own picture, and the newest is first" {
  tab = open_page()
  for button in ["Flake", "Keep", "Dart", "Keep", "Ash"] { tab.click(button) }
  expect shelved(tab) == [240, 15]
  expect pictures_wing_at(tab, 1, 44.0, 0.0) and not pictures_wing_at(tab, 1, 20.0, 6.0)
  expect pictures_wing_at(tab, 2, 20.0, 6.0) and not pictures_wing_at(tab, 2, 44.0, 0.0)
}

test "a design that the browser won't store isn't shown as kept" {
  tab = open_page()
  keep_nuts(tab, [40])
  tab.type("Nut", "80")
  tab.set_storage_full(true)
  tab.click("Keep")
  expect notice(tab) == "This browser wouldn’t store that design."
  expect shelved(tab) == [40] and keep_button(tab) == "Keep"
  tab.set_storage_full(false)
  tab.click("Keep")
  expect shelved(tab) == [80, 40] and notice(tab) == ""
}

test "the shelf outlasts closing the tab, and an open tab sees what another keeps" {
  set_time_limit(120s)
  (first, second) = (open_page(), open_page())
  keep_nuts(first, [95])
  first.close()
  wait(100ms)
  expect shelved(second) == [95] and keep_button(second) == "Kept"
  second.close()
  expect shelved(open_page()) == [95]
}
