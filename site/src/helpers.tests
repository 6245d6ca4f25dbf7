// Steps and questions that the page's tests share.
import test_tabs { BrowserTab, TestColor, css }

pub const gold = TestColor { r: 255, g: 207, b: 92 }

// Whether a ribbon of this color crosses the middle of the scene, at a share of the way down it.
pub fn shows_ribbon(tab: BrowserTab, color: TestColor, down: F64) -> Bool {
  air = tab.bounding_box(css("#air"))
  for i in -40..40 {
    found = tab.color_at(css("#air"), air.width / 2.0 + F64(i) * 5.0, air.height * down)
    difference = (found.r - color.r).abs() + (found.g - color.g).abs() + (found.b - color.b).abs()
    if found.a > 30 and difference < 20 { return true }
  }

  false
}
