// Steps and questions that the page's tests share.
import json
import test_tabs { BrowserTab, css, open_blank_tab, wait }
import ./design { Design }
import ./flight { Flight }
import ./geometry { Vector }
import ./recovery { Edit }

// Asking for less motion leaves out the opening toss.
pub fn open_page(browser: Str = "tab") -> BrowserTab {
  tab = open_blank_tab(browser: browser)
  tab.set_reduced_motion(true)
  tab.visit("/")
  tab.set_frame_rate(10)
  tab
}

// The sheet is 70 mm wide, and the nut is 8 mm from its left edge and 16 mm from its top.
pub fn sheet_pixel(tab: BrowserTab, x_mm: F64, y_mm: F64) -> (F64, F64) {
  scale = tab.bounding_box(css("#sheet")).width / 70.0
  ((8.0 + x_mm) * scale, (16.0 - y_mm) * scale)
}

pub fn point_on_sheet(tab: BrowserTab, x_mm: F64, y_mm: F64) {
  (x, y) = sheet_pixel(tab, x_mm, y_mm)
  tab.point_at(css("#sheet"), x, y)
}

pub fn drag_on_sheet(tab: BrowserTab, from: (F64, F64), to: (F64, F64)) {
  point_on_sheet(tab, from.0, from.1)
  tab.pointer_down()
  point_on_sheet(tab, (from.0 + to.0) / 2.0, (from.1 + to.1) / 2.0)
  point_on_sheet(tab, to.0, to.1)
  tab.pointer_up()
}

pub fn shows_wing_at(tab: BrowserTab, x_mm: F64, y_mm: F64) -> Bool {
  wait(200ms)
  (x, y) = sheet_pixel(tab, x_mm, y_mm)
  tab.color_at(css("#sheet canvas"), x, y).a > 200
}

pub fn figures(tab: BrowserTab) -> List<Text> { tab.texts(css(".figures dd")) }

// The whirls, flutters, dives and longest flight in a row of the notes. The first row is 1.
pub fn noted(tab: BrowserTab, row: Int) -> List<Text> {
  tab.texts(css(".notes tbody tr:nth-child({row}) > :not(:first-child)"))
}

pub fn noted_seconds(tab: BrowserTab) -> F64 {
  noted(tab, 1)[3].cut(' ').0.to_float() else panic("the time isn't a number")
}

// The pixel for a place in meters. The scene shows at least 3.1 m across, and 3.75 m from top to
// bottom, of which 0.4 m is below the trees' roots.
pub fn air_pixel(tab: BrowserTab, x: F64, y: F64) -> (F64, F64) {
  air = tab.bounding_box(css("#air"))
  scale = min(air.width / 3.1, air.height / 3.75)
  (air.width / 2.0 + x * scale, air.height - (y + 0.4) * scale)
}

// The view is from a little above, so a point that's nearer appears lower.
pub fn world_pixel(tab: BrowserTab, at: Vector) -> (F64, F64) {
  air_pixel(tab, at.x, at.y - 0.33 * at.z / at.z.hypot(1.0))
}

pub fn seed_pixel(tab: BrowserTab, flight: Flight) -> (F64, F64) {
  world_pixel(tab, flight.motion.position)
}

pub fn point_in_air(tab: BrowserTab, x: F64, y: F64) {
  (across, down) = air_pixel(tab, x, y)
  tab.point_at(css("#air"), across, down)
}

pub fn toss_count(tab: BrowserTab) -> Int { tab.count(css(".recall")) }

// Whether a thumbnail has wing at a place in millimeters.
pub fn pictures_wing_at(tab: BrowserTab, picture: Str, x_mm: F64, y_mm: F64) -> Bool {
  scale = tab.bounding_box(picture).width / 70.0
  tab.color_at(picture, (8.0 + x_mm) * scale, (16.0 - y_mm) * scale).a > 200
}

pub fn keep_nuts(tab: BrowserTab, nuts: [Int]) {
  for nut in nuts {
    tab.type("Nut", "{nut}")
    tab.click("Keep")
  }
}

pub fn picked(tab: BrowserTab) -> List<Text> { tab.texts(css(".picker [aria-pressed=true]")) }

// The names are as in "Race the workbench" and "Race Maple".
pub fn pick_only(tab: BrowserTab, names: [Str]) {
  for n in 1..=tab.count(css(".picker button")) {
    button = css(".picker button:nth-child({n})")
    if tab.attribute(button, "aria-pressed") == "true" { tab.click(button) }
  }

  for name in names { tab.click("Race {name}") }
}

// Each row of a race's results, as its cells' texts. The lane's letter is left out.
pub fn result_rows(tab: BrowserTab) -> List<Text> {
  List.filled_by(tab.count(css(".results .entrant")), i => {
    cells = ":is(td:not(:has(.entrant)), .entrant > :last-child)"
    tab.texts(css(".results tbody tr:nth-child({i + 1}) {cells}")).join(" | ")
  })
}

pub fn race_to_the_end(tab: BrowserTab, names: [Str]) {
  pick_only(tab, names)
  for button in ["Start", "Finish"] { tab.click(button) }
}

pub fn race_status(tab: BrowserTab) -> Text { tab.texts(css(".controls [role=status]")).join("") }

// A crash is acted out with a fresh browser, which has lost all that a killed one can. This is the
// moment after its page has opened, when what was in :unsent comes back.
pub fn put_back(crashed: BrowserTab, reopened: BrowserTab) {
  for key in crashed.stored_keys(:unsent) {
    reopened.store(:unsent, key, crashed.stored(:unsent, key))
  }

  wait(100ms)
}

// The design that a new tab would start with.
pub fn last_edited(tab: BrowserTab) -> Design? {
  json.try_decode<Edit>(try tab.stored(:unsent, "last-edit"))?.design
}
