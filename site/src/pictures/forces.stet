// Draws one seed up close, with an arrow for the air's push on each of its strips.
import browser
import vectors { vec2 }
import ../air { Push }
import ../body { Body }
import ../camera { flatten }
import ../geometry { Flat }
import ../motion { Motion, gravity }
import ./pen { Pen, line, size_of }
import ./seed

const arrow_color = "#9ff0c8"

pub fn draw(pen: Pen, body: Body, motion: Motion, pushes: [Push]) {
  size = size_of(pen)
  center = size * vec2(0.5, 0.66)
  room = min(size.x * 0.46, size.y * 0.56)
  scale = room / max(body.far_end().length() + 0.002, 0.025)
  seed.draw_turned(pen, body, seed.sprite_of(body), motion.axes, center, scale)
  for push in pushes {
    // An arrow's length goes by the square root of its force, so that the weak ones show too.
    length = room * 1.1 * (push.force.length() / (body.kg * gravity)).sqrt()
    direction = flatten(motion.to_world(push.force.normalize_or_zero()))
    draw_arrow(pen, center + flatten(motion.to_world(push.at)) * scale, direction * length)
  }
}

fn draw_arrow(pen: Pen, from: Flat, shaft: Flat) {
  tip = from + shaft
  barb = shaft.normalize_or_zero() * min(shaft.length() / 3.0, 4.0)
  side = barb.perpendicular() * 0.6
  line(pen, [from, tip, tip - barb + side, tip, tip - barb - side], arrow_color, 1.4)
}
