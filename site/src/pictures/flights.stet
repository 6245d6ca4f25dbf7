// Draws the thrown seeds, with their ribbons, labels and arrowheads.
import browser
import math { tau }
import vectors { vec2, vec3 }
import extra/space
import ../arrowheads { arrowheads_of }
import ../body { Body }
import ../camera { Camera }
import ../flight { Flight, bending_ticks, ribbon_marks }
import ../geometry { Flat, Matrix, Rect }
import ../glancing { magnification }
import ../labels { Label, ascent, labels_of }
import ../rotation { Fall }
import ../toss { Toss }
import ./pen { Pen, line, path, word_width }
import ./seed

// A ribbon is filled in short pieces, each of one color.
const marks_per_piece = 8

// These are in pixels. style.css keeps the close-up 12 from the edges, which leaves room for one.
const arrowhead_length = 11.0
const arrowhead_half_width = 8.0

// style.css has the same three colors.
table color_of(fall: Fall?) -> Str {
  some(:whirl)   => "#ffcf5c"
  some(:flutter) => "#ff8fc0"
  some(:dive)    => "#6fdcff"
  none           => "#e8e2f5"
}

// `crowd` is how many seeds are in the air. Past two dozen, their ribbons are drawn shorter.
pub fn draw_ribbon(pen: Pen, camera: Camera, flight: Flight, crowd: Int) {
  marks = flight.ribbon
  length = ribbon_marks * 24 / max(crowd, 24)
  first = max(marks.size - length, 0)

  // A ribbon fades toward its tail, and fades away altogether as it shortens after landing.
  fade_length = if flight.has_landed { length } else { marks.size - first }
  for start in first..marks.size - 1 by marks_per_piece {
    end = min(start + marks_per_piece, marks.size - 1)
    var edges = List<Flat>()
    for i in start..=end { edges.push(camera.project(marks[i].outer)) }
    for i in reverse start..=end { edges.push(camera.project(marks[i].inner)) }
    path(pen, edges)
    pen.global_alpha = 0.8 * F64(end - first) / F64(fade_length)
    pen.fill_style = color_of(marks[end].fall)
    pen.fill()
  }

  pen.global_alpha = 1
}

pub fn draw_seeds(pen: Pen, camera: Camera, body: Body, flights: [Flight]) {
  sprite = seed.sprite_of(body)
  for flight in flights {
    at = camera.project(flight.motion.position)
    axes = if flight.has_landed { laid_flat(flight.motion.axes) } else { flight.motion.axes }
    seed.draw_turned(pen, body, sprite, axes, at, camera.scale * magnification)
    draw_knock(pen, camera, flight)
  }
}

// `taken` is where the scene has other writing.
pub fn draw_labels(pen: Pen, camera: Camera, toss: Toss, taken: [Rect]) {
  pen.font = "italic 600 13px Georgia, serif"
  pen.text_align = :center
  pen.stroke_style = "#141a2bcc"
  pen.line_width = 3
  var widths = [0.0; 3]
  for fall in Fall.all { widths[Int(fall)] = word_width(pen, fall.name) }
  for Label { fall, box, .. } in labels_of(toss.flights, camera, widths, taken) {
    (x, y) = ((box.left + box.right) / 2.0, box.top + ascent)
    pen.fill_style = color_of(fall)
    pen.stroke_text(fall.name, x, y)
    pen.fill_text(fall.name, x, y)
  }
}

pub fn draw_arrowheads(pen: Pen, camera: Camera, tosses: [Toss]) {
  pen.stroke_style = "#141a2b"
  pen.line_width = 2
  for arrowhead in arrowheads_of(tosses, camera) {
    outward = arrowhead.outward.normalize_or_zero()
    side = outward.perpendicular() * arrowhead_half_width

    // One that's close to a corner is moved along its edge, so that all of it shows.
    inset = (vec2(1.0, 1.0) - arrowhead.outward.abs()) * arrowhead_half_width
    tip = arrowhead.at.max(inset).min(camera.size - inset)
    base = tip - outward * arrowhead_length
    path(pen, [tip, base + side, base - side])
    pen.close_path()
    pen.stroke()
    pen.fill_style = color_of(arrowhead.fall)
    pen.fill()
  }
}

fn laid_flat(axes: Matrix) -> Matrix {
  x = vec3(axes.x.x, 0.0, axes.x.z * 0.5).normalize() else vec3(1.0, 0.0, 0.0)

  // It leans on the grass, which shows more of its face.
  z = vec3(0.0, 0.87, 0.5)
  Matrix { x, y: z.cross(x), z }
}

fn draw_knock(pen: Pen, camera: Camera, flight: Flight) {
  knock = flight.fresh_knock() else return
  age = F64(flight.ticks - knock.tick) / F64(bending_ticks)
  at = camera.project(knock.at)
  for i in 0..7 {
    ray = space.direction(F64(i) * tau / 7.0)
    ends = [at + ray * (3.0 + age * 14.0), at + ray * (8.0 + age * 12.0)]
    line(pen, ends, "rgb(255 240 210 / {1.0 - age})", 1.5)
  }
}
