// What a person does on the page.
import test_tabs { BrowserTab, css, in_row, open_blank_tab, wait }
import ../flight { Setting }
import ./pixels { air_pixel, sheet_pixel }
import ./readings { notice, result_rows, shelved }
import ./stored { keep_unheard }

// Asking for less motion leaves out the opening toss.
pub fn open_page(
  browser: Str = "tab",
  size: (Int, Int)? = none,
  has_touch_screen: Bool = false,
  has_opening_toss: Bool = false,
) -> BrowserTab {
  tab = open_blank_tab(browser: browser)
  if has_touch_screen { tab.add_touch_screen() }
  if size is some((width, height)) { tab.resize(width, height) }
  tab.set_reduced_motion(not has_opening_toss)
  tab.visit("/")
  tab.set_frame_rate(10)
  tab
}

// Its shelf is full. Among the trees, the shelf has just refused a design, and there's a toss in
// the notes. In the meadow, each kept design has a distance, and four designs have raced.
pub fn crowded_page(setting: Setting, size: (Int, Int), has_touch_screen: Bool) -> BrowserTab {
  tab = open_page(
    size: size,
    has_touch_screen: has_touch_screen,
    has_opening_toss: setting == :trees,
  )
  match setting {
    :trees => {
      for nut in 239..=250 { keep_unheard(tab, nut) }
      tab.click("Keep")
      expect shelved(tab).size == 12 and notice(tab) != ""
    }
    :meadow => {
      for nut in 239..=249 { keep_unheard(tab, nut, centimeters: 1000) }
      tab.type("Nut", "150")
      for button in ["Keep", "Race", "Race Flake", "Race Dart", "Start", "Finish"] {
        if has_touch_screen { tab.tap(button) } else { tab.click(button) }
      }

      expect result_rows(tab).size == 4
    }
  }

  // The next press could otherwise be dropped, as the rest of a double click.
  wait(1s)
  tab
}

pub fn click_all(tab: BrowserTab, buttons: [Str]) {
  for button in buttons { tab.click(button) }
}

pub fn point_on_sheet(tab: BrowserTab, x_mm: F64, y_mm: F64) {
  (x, y) = sheet_pixel(tab, x_mm, y_mm)
  tab.point_at(css("#sheet"), x, y)
}

pub fn drag_on_sheet(tab: BrowserTab, from: (F64, F64), to: (F64, F64)) {
  point_on_sheet(tab, from.0, from.1)
  tab.pointer_down()
  point_on_sheet(tab, (from.0 + to.0) / 2.0, (from.1 + to.1) / 2.0)
  point_on_sheet(tab, to.0, to.1)
  tab.pointer_up()
}

pub fn point_in_air(tab: BrowserTab, x: F64, y: F64) {
  (across, down) = air_pixel(tab, x, y)
  tab.point_at(css("#air"), across, down)
}

pub fn keep_nuts(tab: BrowserTab, nuts: [Int]) {
  for nut in nuts {
    tab.type("Nut", "{nut}")
    tab.click("Keep")
  }
}

pub fn press_remove(tab: BrowserTab, nut: Int) { tab.click(in_row("{nut} mg", css(".remove"))) }

pub fn remove(tab: BrowserTab, nut: Int) {
  press_remove(tab, nut)
  tab.click("Remove")
}

// The names are as in "Race the workbench" and "Race Maple".
pub fn pick_only(tab: BrowserTab, names: [Str]) {
  for n in 1..=tab.count(css(".picker button")) {
    button = css(".picker button:nth-child({n})")
    if tab.attribute(button, "aria-pressed") == "true" { tab.click(button) }
  }

  for name in names { tab.click("Race {name}") }
}

pub fn race_to_the_end(tab: BrowserTab, names: [Str]) {
  pick_only(tab, names)
  click_all(tab, ["Start", "Finish"])
}
