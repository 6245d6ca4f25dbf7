// Draws what the pointer can hold.
import browser
import random
import vectors { vec2, vec3 }
import ../body { Body, meters_per_unit }
import ../camera { Camera }
import ../geometry { Flat, Matrix, Rect }
import ../hand
import ../wind { Fan, Wind }
import ./pen { Pen, disc, line, word_width }
import ./seed

const caption = "grab and flick"

// Returns the room that its caption takes.
pub fn draw_hand_ring(pen: Pen, camera: Camera, is_lit: Bool) -> Rect {
  center = camera.project(vec3(hand.home.x, hand.home.y, 0.0))
  pen.fill_style = if is_lit { "#ffffff2a" } else { "#ffffff10" }
  disc(pen, center, hand.radius * camera.scale)
  pen.stroke_style = "#f4ecdf99"
  pen.line_width = 1.5
  pen.set_line_dash([2, 6])
  pen.stroke()
  pen.set_line_dash(List<Int>())

  pen.font = "italic 15px Georgia, serif"
  pen.text_align = :center
  pen.fill_style = "#f4ecdf"
  (baseline, half) = (center.y - hand.radius * camera.scale - 9.0, word_width(pen, caption) / 2.0)
  pen.fill_text(caption, center.x, baseline)
  Rect {
    left: center.x - half,
    top: baseline - 12.0,
    right: center.x + half,
    bottom: baseline + 4.0,
  }
}

// The seeds are spread like a hand of cards, and sized to fit the ring.
pub fn draw_handful(pen: Pen, camera: Camera, at: Flat, count: Int, body: Body) {
  sprite = seed.sprite_of(body)
  length = F64(body.design.tip.x) * meters_per_unit
  scale = camera.scale * min(0.22 / length, 6.0)
  wrist = camera.project(vec3(at.x, at.y - 0.17, 0.0))
  for i in 0..count {
    lean = (F64(2 * i + 1) / F64(count) - 1.0) * 0.72
    (sine, cosine) = (lean.sin(), lean.cos())
    axes = Matrix {
      x: vec3(sine, cosine, 0.0),
      y: vec3(-cosine, sine, 0.0),
      z: vec3(0.0, 0.0, 1.0),
    }

    reach = 0.08 * camera.scale - body.nut_center.x * scale
    seed.draw_turned(pen, body, sprite, axes, wrist + vec2(sine, -cosine) * reach, scale)
  }
}

// A folding fan, which waves by itself while it's held. `time` is in milliseconds.
pub fn draw_fan(pen: Pen, camera: Camera, fan: Fan, time: F64) {
  at = camera.project(vec3(fan.at.x, fan.at.y, 0.0))
  size = camera.scale * 0.22
  pen.save()
  pen.translate(at.x, at.y + size * 0.4)
  pen.rotate(fan.lean.atan())
  pen.scale(1, 0.85 + 0.15 * (time / 45.0).sin())
  for i in 0..11 {
    start = -2.67 + F64(i) * 0.2
    pen.begin_path()
    pen.move_to(0, 0)
    pen.arc(0, 0, size, start, start + 0.2)
    pen.fill_style = if i % 2 == 0 { "#f6efe0" } else { "#d9644a" }
    pen.fill()
  }

  pen.restore()
}

pub fn draw_wind(pen: Pen, camera: Camera, air: Wind) {
  for puff in air.puffs {
    var rng = random.new(puff.number)
    age = puff.age / wind.puff_life
    for _ in 0..3 {
      aside = (rng.float() - 0.5) * wind.puff_radius * (0.8 + age)
      at = puff.at + puff.velocity.normalize_or_zero().perpendicular() * aside
      draw_wisp(pen, camera, at, puff.velocity * (0.02 + 0.04 * rng.float()), 1.0 - age)
    }
  }

  if air.gust_left > 0.0 { draw_gust(pen, camera, air) }
}

fn draw_gust(pen: Pen, camera: Camera, air: Wind) {
  var rng = random.new(1)
  for _ in 0..160 {
    at = vec2(rng.float() * 7.0 - 3.5, rng.float() * 6.0 - air.gust_left * 3.0)
    draw_wisp(pen, camera, at, vec2(0.0, 0.1 + 0.2 * rng.float()), air.gust_strength() * 0.7)
  }
}

fn draw_wisp(pen: Pen, camera: Camera, from: Flat, length: Flat, strength: F64) {
  points = List.filled_by(5, i => {
    at = from + length * (F64(i) / 4.0)
    camera.project(vec3(at.x + (at.y * 11.0 + from.x * 9.0).sin() * 0.014, at.y, 0.0))
  })

  line(pen, points, "rgb(255 255 255 / {(0.4 * strength).to_fixed(2)})", 1.3)
}
