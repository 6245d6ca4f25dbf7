// Small helpers for drawing on a canvas.
import browser
import math { tau }
import vectors { vec2 }
import ../geometry { Flat }

pub type Pen = CanvasRenderingContext2D

// The canvas's size on the page, in CSS pixels.
pub fn size_of(pen: Pen) -> Flat {
  vec2(F64(pen.canvas.client_width), F64(pen.canvas.client_height))
}

// Gives the canvas as many pixels as it covers on the screen, and says whether that wiped it.
pub fn fit(pen: Pen) -> Bool {
  pixels = size_of(pen) * pixel_ratio()
  width = pixels.x.round().to_int_clamped(1, 16_000)
  height = pixels.y.round().to_int_clamped(1, 16_000)
  canvas = pen.canvas
  if canvas.width == width and canvas.height == height { return false }
  canvas.width = width
  canvas.height = height
  true
}

// Leaves the canvas fitted and blank, and the pen drawing in CSS pixels.
pub fn wipe(pen: Pen) {
  _ = fit(pen)
  pen.reset_transform()
  pen.clear_rect(0, 0, pen.canvas.width, pen.canvas.height)
  pen.scale(pixel_ratio(), pixel_ratio())
  pen.line_cap = :round
  pen.line_join = :round
}

fn pixel_ratio() -> F64 { min(window.device_pixel_ratio, 2.0) }

// Begins a path through the points, for the caller to fill or stroke.
pub fn path(pen: Pen, points: [Flat]) {
  pen.begin_path()
  for point in points { pen.line_to(point.x, point.y) }
}

pub fn line(pen: Pen, points: [Flat], color: Str, width: F64) {
  path(pen, points)
  pen.stroke_style = color
  pen.line_width = width
  pen.stroke()
}

// Fills a circle in the pen's current style.
pub fn disc(pen: Pen, center: Flat, radius: F64) {
  pen.begin_path()
  pen.arc(center.x, center.y, radius, 0, tau)
  pen.fill()
}

// Has the pen fill with a gradient whose colors are evenly spaced.
pub fn blend(pen: Pen, gradient: CanvasGradient, colors: [Str]) {
  for i, color in colors {
    gradient.add_color_stop(F64(i) / F64(colors.size - 1), color)
  }

  pen.fill_style = gradient
}

// In the pen's font, with room for a rim and for the lean of italics.
pub fn word_width(pen: Pen, word: Str) -> F64 { pen.measure_text(word).width + 6.0 }
