// Draws one seed, either lying flat or turned any way in the air.
import browser
import math { tau }
import vectors { vec2 }
import ../body { Body, meters_per_unit, nut_breadth, nut_length }
import ../camera { flatten }
import ../design { Design }
import ../geometry { Flat, Matrix }
import ../offcuts { Offcuts, offcuts_of }
import ../outline
import ./pen { Pen, blend, disc, line, path }

// A sprite is a small picture of a wing, which covers this much in the design's units.
const sprite_width = 600.0
const sprite_height = 440.0
const sprite_back = -250.0
const sprite_scale = 0.4

// This is more than the designs that can be on show at once.
const max_sprites = 80

const vein_count = 46

// The sprites of the designs that have been drawn lately, on any canvas.
var sprites = List<(Design, HTMLCanvasElement)>()

pub fn forget_sprites() { @sprites = [] }

pub fn sprite_of(body: Body) -> HTMLCanvasElement {
  for (seed, sprite) in @sprites {
    if seed == body.design { return sprite }
  }

  if @sprites.size == max_sprites { _ = @sprites.remove(0) }
  sprite = new_sprite(body)
  @sprites.push((body.design, sprite))
  sprite
}

fn new_sprite(body: Body) -> HTMLCanvasElement {
  canvas = document.create_element("canvas")
  canvas.width = (sprite_width * sprite_scale).to_int_clamped(1, 1000)
  canvas.height = (sprite_height * sprite_scale).to_int_clamped(1, 1000)
  if canvas.get_context("2d") is some(pen) {
    pen.scale(sprite_scale, sprite_scale)
    pen.translate(0, -sprite_back)
    draw_wing(pen, body)
  }

  canvas
}

// A flat wing looks the same from any side as its sprite does when that's sheared. The balance
// point goes at `at`, and `scale` is in pixels a meter.
pub fn draw_turned(
  pen: Pen,
  body: Body,
  sprite: HTMLCanvasElement,
  axes: Matrix,
  at: Flat,
  scale: F64,
) {
  along = flatten(axes.x) * scale * meters_per_unit
  across = flatten(axes.y) * scale * meters_per_unit
  nut = at + flatten(axes.apply(body.nut_center)) * scale
  pen.save()
  pen.transform(along.x, along.y, across.x, across.y, nut.x, nut.y)
  pen.draw_image(sprite, 0, sprite_back, sprite_width, sprite_height)
  pen.restore()
  draw_nut(pen, nut, body.nut_radius * scale, along.y.atan2(along.x))
}

pub fn draw_nut(pen: Pen, at: Flat, radius: F64, angle: F64) {
  shine = at - radius * 0.35
  shading = pen.create_radial_gradient(shine.x, shine.y, 0, at.x, at.y, radius * nut_length)
  blend(pen, shading, ["#dba562", "#a9652f", "#683519"])
  pen.begin_path()
  pen.ellipse(at.x, at.y, radius * nut_length, radius * nut_breadth, angle, 0, tau)
  pen.fill()
}

// Draws in the design's units. Holes are erased, so nothing should have been drawn beneath.
pub fn draw_wing(pen: Pen, body: Body) {
  seed = body.design
  (front, back) = (edge(seed, 0.0), edge(seed, 1.0))
  pen.save()
  path(pen, front + back.reversed())
  colors = ["#c98a45", "#ecc27c", "#f6d9a0", "#f0b48a"]
  blend(pen, pen.create_linear_gradient(0, 40, seed.tip.x, -80), colors)
  pen.fill()
  pen.clip()
  for i in 0..vein_count {
    line(
      pen,
      vein(seed, F64(i + 1) / F64(vein_count)),
      "#96552466",
      if i % 3 == 0 { 1.7 } else { 0.8 },
    )
  }

  line(pen, back, "#a5622e", 3.0)
  line(pen, front, "#b06d3288", 28.0)
  line(pen, front, "#8a4a22", 13.0)
  pen.restore()
  erase_holes(pen, body)
}

fn erase_holes(pen: Pen, body: Body) {
  pen.save()
  pen.global_composite_operation = :destination_out
  pen.fill_style = "black"
  for hole in body.design.holes {
    disc(pen, vec2(F64(hole.x), F64(hole.y)), F64(design.hole_radius))
  }

  if offcuts_of(body.design, body.blade) is some(dropped) { draw_offcuts(pen, dropped) }
  pen.restore()
}

// They're drawn as one picture, with a pixel for each speck, so that there are no seams.
fn draw_offcuts(pen: Pen, dropped: Offcuts) {
  var pixels = List.filled(dropped.specks.size * 4, u8(0))
  for i, speck in dropped.specks {
    if speck == :dropped { pixels[i * 4 + 3] = 255 }
  }

  (width, height) = (dropped.column_count, offcuts.row_count)
  picture = OffscreenCanvas(width, height)
  picture.get_context("2d")?.put_image_data(ImageData(pixels, width), 0, 0)
  (first, size) = (offcuts.first_speck, offcuts.speck_size)
  pen.draw_image(picture, first.x - size / 2, first.y - size / 2, width * size, height * size)
}

// The points crowd toward the tip, where the outline turns fastest. With fewer, a wing that zigzags
// would have its corners cut.
fn edge(seed: Design, backward: F64) -> List<Flat> {
  List.filled_by(193, i => on_wing(seed, 1.0 - (1.0 - F64(i) / 192.0).powi(2), backward))
}

// A vein runs beside the front edge, and then sweeps across to meet the back edge at `end`.
fn vein(seed: Design, end: F64) -> List<Flat> {
  start = max(end - 0.42, 0.0)
  List.filled_by(13, i => {
    t = F64(i) / 12.0
    on_wing(seed, start + (end - start) * t * (2.0 - t), t * t)
  })
}

// `outward` goes from 0 at the nut to 1 at the tip, and `backward` from the front edge to the back.
fn on_wing(seed: Design, outward: F64, backward: F64) -> Flat {
  x = F64(seed.tip.x) * outward
  edges = outline.edges_at(seed, x)
  vec2(x, edges.front + (edges.back - edges.front) * backward)
}
