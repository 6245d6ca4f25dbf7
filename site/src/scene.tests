import test_tabs { BrowserTab, TestColor, css, wait }
import ./helpers { air_pixel, drag_on_sheet, open_page }
import ./presets { Preset }
import ./sky

with test_tabs

const gold = TestColor { r: 255, g: 207, b: 92 }
const pink = TestColor { r: 255, g: 143, b: 192 }
const blue = TestColor { r: 111, g: 220, b: 255 }

fn color_in_air(tab: BrowserTab, x: F64, y: F64) -> TestColor {
  (across, down) = air_pixel(tab, x, y)
  tab.color_at(css("#air"), across, down)
}

// The colors along a level line between the trees, at a height in meters.
fn colors_across(tab: BrowserTab, height: F64) -> List<TestColor> {
  (left, down) = air_pixel(tab, -0.8, height)
  List.filled_by(100, i => tab.color_at(css("#air"), left + F64(i) * 4.0, down))
}

fn shows_ribbon(tab: BrowserTab, color: TestColor, height: F64) -> Bool {
  colors_across(tab, height).any(found => {
    difference = (found.r - color.r).abs() + (found.g - color.g).abs() + (found.b - color.b).abs()
    found.a > 30 and difference < 20
  })
}

test "a ribbon has its fall's color, and is gone once the seeds have landed" {
  set_time_limit(120s)
  (preset, color, time) = each(("Maple", gold, 2s), ("Flake", pink, 1.5s), ("Dart", blue, 900ms))
  tab = open_page()
  for button in [preset, "12 seeds", "Real time", "Toss seeds"] { tab.click(button) }
  wait(time)
  expect shows_ribbon(tab, color, 1.8)
  wait(4s)
  expect not shows_ribbon(tab, color, 0.4)
}

test "a seed is drawn where it landed" {
  tab = open_page()
  for button in ["Dart", "1 seed", "Real time", "Toss seeds"] { tab.click(button) }
  wait(3s)
  at = sky.landed(Preset.dart.design(), 1, 1).flights[0].motion.position
  expect color_in_air(tab, at.x, -0.33 * at.z).a == 255
  expect color_in_air(tab, at.x, 0.2 - 0.33 * at.z).a == 0
}

test "editing redraws the seeds in the hand, and not those in the air" {
  set_time_limit(120s)
  tab = open_page()
  for button in ["12 seeds", "Real time", "Toss seeds"] { tab.click(button) }
  wait(1500ms)
  tab.click("Pause")
  heights = [1.6, 1.7, 1.8, 1.9, 2.0]
  in_hand = colors_across(tab, 2.76)
  in_air = heights.flat_map(height => colors_across(tab, height))
  expect in_air.any(color => color.a == 255)

  tab.type("Nut", "250")
  tab.click("Nibble")
  drag_on_sheet(tab, (10.0, 10.0), (10.0, -20.0))
  wait(300ms)
  expect colors_across(tab, 2.76) != in_hand
  expect heights.flat_map(height => colors_across(tab, height)) == in_air
}
