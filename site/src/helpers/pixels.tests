// Where things are on the page's canvases, and what's drawn there.
import test_tabs { BrowserTab, TestColor, css, wait }
import vectors { vec2 }
import ../flight { Flight }
import ../geometry { Vector }
import ../presets { Preset }

pub const gold = TestColor { r: 255, g: 207, b: 92 }
pub const pink = TestColor { r: 255, g: 143, b: 192 }
pub const blue = TestColor { r: 111, g: 220, b: 255 }

pub fn difference(one: TestColor, other: TestColor) -> Int {
  (one.r - other.r).abs() + (one.g - other.g).abs() + (one.b - other.b).abs()
}

pub fn is_arrow(color: TestColor) -> Bool { color.a > 60 and color.g > color.r + 40 }

pub const sheet_canvas = css("#sheet canvas")

// The sheet is 70 mm wide, and the nut is 8 mm from its left edge and 16 mm from its top. A
// thumbnail is a small picture of the whole sheet.
pub fn sheet_pixel(
  tab: BrowserTab,
  x_mm: F64,
  y_mm: F64,
  picture: Str = sheet_canvas,
) -> (F64, F64) {
  scale = tab.bounding_box(picture).width / 70.0
  ((8.0 + x_mm) * scale, (16.0 - y_mm) * scale)
}

// This is 0 where there's no wing, and 255 where it's solid.
pub fn wing_opacity(tab: BrowserTab, x_mm: F64, y_mm: F64, picture: Str = sheet_canvas) -> Int {
  (x, y) = sheet_pixel(tab, x_mm, y_mm, picture: picture)
  tab.color_at(picture, x, y).a
}

pub fn shows_wing_at(tab: BrowserTab, x_mm: F64, y_mm: F64, picture: Str = sheet_canvas) -> Bool {
  // A thumbnail is drawn at once, but the sheet waits for a frame.
  if picture == sheet_canvas { wait(200ms) }
  wing_opacity(tab, x_mm, y_mm, picture: picture) > 200
}

// The pixel for a place in meters. The scene shows at least 3.1 m across, and 3.75 m from top to
// bottom, of which 0.4 m is below the trees' roots.
pub fn air_pixel(tab: BrowserTab, x: F64, y: F64) -> (F64, F64) {
  air = tab.bounding_box(css("#air"))
  scale = min(air.width / 3.1, air.height / 3.75)
  (air.width / 2.0 + x * scale, air.height - (y + 0.4) * scale)
}

// The view is from a little above, so a point that's nearer appears lower.
pub fn world_pixel(tab: BrowserTab, at: Vector) -> (F64, F64) {
  air_pixel(tab, at.x, at.y - 0.33 * at.z / at.z.hypot(1.0))
}

pub fn seed_pixel(tab: BrowserTab, flight: Flight) -> (F64, F64) {
  world_pixel(tab, flight.motion.position)
}

// The lace reaches from 5 mm behind its nut's middle to 44 mm in front, and from 3.8 mm above it to
// 12.2 mm below. With 0.8 mm to spare at each end, that fills the picture's width.
pub fn expect_lace_face_on(tab: BrowserTab) {
  canvas = css(".close-up canvas")
  box = tab.bounding_box(canvas)
  scale = box.width / 506.0
  nut = vec2(58.0 * scale, box.height / 2.0 - 41.0 * scale)
  for hole in Preset.lace.design().holes {
    at = nut + vec2(F64(hole.x), -F64(hole.y)) * scale
    expect (hole, tab.color_at(canvas, at.x, at.y).a) == (hole, 0)
  }

  for (x, y) in [(-42.0, 0.0), (100.0, 0.0), (220.0, 28.0), (335.0, -108.0), (430.0, -42.0)] {
    expect (x, tab.color_at(canvas, nut.x + x * scale, nut.y - y * scale).a) == (x, 255)
  }
}
