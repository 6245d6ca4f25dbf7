// Draws a seed face on, as it lies on the workbench, with its strips.
import browser
import vectors { vec2 }
import ../body { Body, meters_per_unit, strip_width }
import ../framing { Framing }
import ../sheet
import ./pen { Pen, size_of }
import ./seed

// `width` is that of the whole sheet, in pixels.
pub fn draw(pen: Pen, body: Body, width: F64) {
  scale = width / F64(sheet.width)
  draw_framed(pen, body, Framing { nut: vec2(F64(-sheet.left), F64(sheet.top)) * scale, scale })
}

pub fn fill_canvas(pen: Pen, body: Body) { draw_framed(pen, body, Framing(body, size_of(pen))) }

fn draw_framed(pen: Pen, body: Body, framing: Framing) {
  Framing { nut, scale } = framing
  pen.save()
  pen.transform(scale, 0, 0, -scale, nut.x, nut.y)
  seed.draw_wing(pen, body)
  shade_strips(pen, body)
  pen.restore()
  seed.draw_nut(pen, nut, body.nut_radius / meters_per_unit * scale, 0.0)
}

// Every other strip is shaded, and only where there's wing.
fn shade_strips(pen: Pen, body: Body) {
  pen.global_composite_operation = :source_atop
  pen.fill_style = "#7a3b1224"
  for x in strip_width..body.design.tip.x by 2 * strip_width {
    pen.fill_rect(x, sheet.top - sheet.height, strip_width, sheet.height)
  }
}
