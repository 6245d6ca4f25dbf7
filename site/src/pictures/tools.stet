// Draws what the pointer can hold.
import browser
import vectors { vec2, vec3 }
import ../body { Body }
import ../camera { Camera }
import ../geometry { Flat, Matrix }
import ../hand
import ./pen { Pen, disc }
import ./seed

pub fn draw_hand_ring(pen: Pen, camera: Camera, is_lit: Bool) {
  center = camera.project(vec3(hand.home.x, hand.home.y, 0.0))
  pen.fill_style = if is_lit { "#ffffff2a" } else { "#ffffff10" }
  disc(pen, center, hand.radius * camera.scale)
  pen.stroke_style = "#f4ecdf99"
  pen.line_width = 1.5
  pen.set_line_dash([2, 6])
  pen.stroke()
  pen.set_line_dash(List<Int>())

  pen.font = "italic 15px Georgia, serif"
  pen.text_align = :center
  pen.fill_style = "#f4ecdf"
  pen.fill_text("grab and flick", center.x, center.y - hand.radius * camera.scale - 9.0)
}

// The seeds are spread like a hand of cards, and sized to fit the ring.
pub fn draw_handful(
  pen: Pen,
  camera: Camera,
  at: Flat,
  count: Int,
  body: Body,
  sprite: HTMLCanvasElement,
) {
  length = F64(body.design.tip.x) * 1e-4
  scale = camera.scale * min(0.22 / length, 6.0)
  wrist = camera.project(vec3(at.x, at.y - 0.17, 0.0))
  for i in 0..count {
    lean = (F64(2 * i + 1) / F64(count) - 1.0) * 0.72
    (sine, cosine) = (lean.sin(), lean.cos())
    axes = Matrix {
      x: vec3(sine, cosine, 0.0),
      y: vec3(-cosine, sine, 0.0),
      z: vec3(0.0, 0.0, 1.0),
    }

    reach = 0.08 * camera.scale - body.nut_center.x * scale
    seed.draw_turned(pen, body, sprite, axes, wrist + vec2(sine, -cosine) * reach, scale)
  }
}
