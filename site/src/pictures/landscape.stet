// The parts of the scenes that never move: an autumn dusk, a meadow and the two maples. These are
// drawn in meters, with y up.
import browser
import random { Rng }
import vectors { vec2 }
import ../camera { Camera }
import ../geometry { Flat, Rect, Vector }
import ../trees
import ./pen { Pen, blend, disc, line, path, size_of }

const horizon = 0.36
const bark = "#1c1524"
const sun = vec2(0.85, 0.72)
const leaf_colors: List<Text> = ["#8c2431", "#b3352f", "#cf4f2c", "#e2762f", "#6d1f35"]

// The right half of a maple leaf, from its stalk to its point.
const half_leaf = [
  (0.04, 0.0), (0.5, -0.08), (0.42, 0.12), (0.92, 0.5), (0.72, 0.56), (0.82, 0.9), (0.52, 0.82),
  (0.24, 0.62), (0.34, 1.16), (0.16, 1.1), (0.0, 1.45),
]

pub fn draw(pen: Pen) {
  camera = Camera(size_of(pen))
  frame = draw_backdrop(pen, camera)
  draw_canopy(pen, frame)
  draw_wood(pen, camera)
  draw_roots(pen)
  draw_foliage(pen, camera)
  draw_grass(pen, frame)
}

// The same dusk, away from the trees. The ground begins a little above `ground`, which is in
// pixels.
pub fn draw_open(pen: Pen, ground: F64) {
  size = size_of(pen)
  scale = max(max(ground / 2.9, size.x / 9.0), 1.0)
  origin = vec2(size.x * 0.72 - sun.x * scale, ground + (horizon - 0.1) * scale)
  frame = draw_backdrop(pen, Camera { size, scale, origin })
  draw_clouds(pen, frame)
  draw_grass(pen, frame)
  draw_flowers(pen, frame)
}

// Draws what both scenes have, from the sky to the ground. It leaves the pen drawing in meters, and
// returns the edges of what's in view.
fn draw_backdrop(pen: Pen, camera: Camera) -> Rect {
  (start, end) = (camera.place_at(vec2(0.0, 0.0)), camera.place_at(camera.size))
  frame = Rect { left: start.x, right: end.x, bottom: end.y, top: start.y }
  pen.transform(camera.scale, 0, 0, -camera.scale, camera.origin.x, camera.origin.y)

  draw_sky(pen, frame)
  draw_hills(pen, frame, 0.66, "#9c5a62")
  draw_hills(pen, frame, 0.52, "#6a4359")
  draw_far_woods(pen, frame)
  draw_meadow(pen, frame)
  frame
}

fn draw_sky(pen: Pen, frame: Rect) {
  colors = ["#ee9a5e", "#95566a", "#4a3d68", "#27305a", "#172246", "#0f1834"]
  blend(pen, pen.create_linear_gradient(0, horizon, 0, 3.6), colors)
  pen.fill_rect(frame.left, frame.bottom, frame.right - frame.left, frame.top - frame.bottom)

  var rng = random.new(3)
  for _ in 0..260 {
    star = vec2(rng.float() * 10.0 - 5.0, 1.7 + rng.float() * 3.5)
    pen.fill_style = "rgb(255 244 224 / {min(star.y - 1.6, 1.0) * rng.float() * 0.7})"
    disc(pen, star, 0.003 + rng.float() * 0.003)
  }

  glow = ["#ffc27880", "#ffa86a2e", "#ff9a6a0e", "#ff9a6a00"]
  blend(pen, pen.create_radial_gradient(sun.x, sun.y, 0.1, sun.x, sun.y, 1.3), glow)
  disc(pen, sun, 1.3)
  pen.fill_style = "#ffdfa8"
  disc(pen, sun, 0.13)
}

// Each is a bank of streaks that the breeze has drawn out. The lower ones catch more of the sunset.
fn draw_clouds(pen: Pen, frame: Rect) {
  var rng = random.new(13)
  for bank in 0..9 {
    height = F64(bank) / 8.0
    middle = vec2(across(frame, (F64(bank) * 0.382 + 0.55) % 1.0), 0.95 + height * 1.6)
    color = "255 {190.0 - height * 50.0} {140.0 + height * 40.0}"
    for _ in 0..22 {
      at = middle + vec2(rng.normal() * 0.26, rng.normal() * 0.03)
      pen.save()
      pen.transform(0.2 + rng.float() * 0.4, 0.012, 0, 0.012 + rng.float() * 0.03, at.x, at.y)
      glow = ["rgb({color} / {0.17 - height * 0.12})", "rgb({color} / 0)"]
      blend(pen, pen.create_radial_gradient(0, 0, 0, 0, 0, 1), glow)
      disc(pen, vec2(0.0, 0.0), 1.0)
      pen.restore()
    }
  }
}

// These stand along the meadow's far side, where none can be taken for a seed, and lean downwind.
fn draw_flowers(pen: Pen, frame: Rect) {
  var rng = random.new(17)
  for _ in 0..420 {
    root = vec2(across(frame, rng.float()), horizon - 0.1 + rng.float() * 0.07)
    height = 0.04 + rng.float() * rng.float() * 0.16
    stalk = List.filled_by(5, i => root + vec2(F64(i * i) * 0.025, F64(i) * 0.25) * height)
    line(pen, stalk, "#262238", 0.006)
    if rng.chance(0.35) {
      pen.fill_style = ["#f0b48a", "#e2762f", "#b3352f", "#d8c4e0"][rng.below(4)]
      disc(pen, stalk[4], 0.005 + rng.float() * 0.006)
    }
  }
}

fn draw_hills(pen: Pen, frame: Rect, height: F64, color: Str) {
  var ridge = List.filled_by(101, i => {
    x = across(frame, F64(i) / 100.0)
    vec2(
      x,
      height + (x * 1.3 + height * 24.0).sin() * 0.07 + (x * 3.1 + height * 9.0).sin() * 0.025,
    )
  })

  ridge.extend([vec2(frame.right, 0.0), vec2(frame.left, 0.0)])
  path(pen, ridge)
  pen.fill_style = color
  pen.fill()
}

fn draw_far_woods(pen: Pen, frame: Rect) {
  var rng = random.new(5)
  pen.fill_style = "#43324c"
  for _ in 0..260 {
    x = across(frame, rng.float())
    swell = 0.5 + 0.5 * (x * 2.3 + 2.4).sin()
    disc(pen, vec2(x, horizon + rng.float() * swell * 0.09), 0.02 + rng.float() * 0.04)
  }
}

fn draw_meadow(pen: Pen, frame: Rect) {
  blend(pen, pen.create_linear_gradient(0, horizon, 0, frame.bottom), [
    "#3c3345", "#23263a", "#141a2b",
  ])
  pen.fill_rect(frame.left, frame.bottom, frame.right - frame.left, horizon - frame.bottom)
}

fn draw_grass(pen: Pen, frame: Rect) {
  var rng = random.new(8)
  for _ in 0..900 {
    root = vec2(across(frame, rng.float()), horizon - rng.float() * (horizon - frame.bottom))
    height = (0.5 - root.y) * 0.07 * (0.4 + rng.float())
    color = if root.y < 0.0 and rng.chance(0.7) { "#1a2032" } else { "#6b566033" }
    line(pen, [root, root + vec2(rng.normal() * 0.25, 1.0) * height], color, 0.005)
  }
}

// The wood is drawn twice, so that a rim of sunset shows along each piece's lower side.
fn draw_wood(pen: Pen, camera: Camera) {
  for (color, lift) in [("#a8624f", 0.0), (bark, 0.004)] {
    for twig in trees.twigs {
      shift = vec2((twig.from.x - sun.x).sign(), 1.0) * lift
      ends = [seen(camera, twig.from) + shift, seen(camera, twig.to) + shift]
      line(pen, ends, color, twig.radius * 2.0)
    }
  }
}

fn draw_roots(pen: Pen) {
  pen.fill_style = bark
  for trunk in trees.twigs.filter(twig => twig.from.y < 0.1) {
    (x, radius) = (trunk.to.x, trunk.radius)
    pen.begin_path()
    pen.move_to(x - radius * 0.85, 0.4)
    pen.quadratic_curve_to(x - radius, -0.03, x - radius * 2.6, -0.09)
    pen.quadratic_curve_to(x, -0.18, x + radius * 2.6, -0.09)
    pen.quadratic_curve_to(x + radius, -0.03, x + radius * 0.85, 0.4)
    pen.fill()
  }
}

// The far side of the trees' crowns, which arches over the scene in shadow.
fn draw_canopy(pen: Pen, frame: Rect) {
  var rng = random.new(34)
  for color in ["#2a1c3a", "#46203c", "#6d1f35"] {
    for _ in 0..900 {
      x = rng.float() * 7.4 - 3.5
      from_trunk = min((x + 1.5).abs(), (x - 2.0).abs())
      y = 2.95 + from_trunk * from_trunk * 0.16 + (x * 6.0).sin() * 0.08 + rng.float() * 1.1
      if y < frame.top + 0.15 { draw_leaf(pen, vec2(x, y), color, edit rng) }
    }
  }
}

// The leaves are thick at the top and the sides, and leave the seeds' way clear.
fn draw_foliage(pen: Pen, camera: Camera) {
  var rng = random.new(21)
  for twig in trees.twigs {
    if twig.radius > 0.022 { continue }
    lushness = (twig.to.x - 0.2).abs() * 0.3 + max(twig.to.y - 2.7, 0.0) * 0.7 - 0.1
    for _ in 0..6 {
      if not rng.chance(lushness.clamp(0.06, 0.9)) { continue }
      stalk = seen(camera, twig.from.mix(twig.to, rng.float()))
      color = leaf_colors[rng.below(leaf_colors.size)]
      draw_leaf(pen, stalk + vec2(rng.normal(), rng.normal()) * lushness * 0.1, color, edit rng)
    }
  }
}

fn draw_leaf(pen: Pen, stalk: Flat, color: Str, edit rng: Rng) {
  size = 0.035 + rng.float() * 0.03
  pen.save()
  pen.translate(stalk.x, stalk.y)
  pen.rotate(3.1 + rng.normal() * 1.1)
  pen.scale(size, size)
  pen.translate(0, 0.6)
  line(pen, [vec2(0.0, -0.6), vec2(0.0, 0.1)], color, 0.07)
  path(
    pen,
    half_leaf.map(((x, y)) => vec2(x, y)) + half_leaf.reversed().map(((x, y)) => vec2(-x, y)),
  )
  pen.fill_style = color
  pen.fill()
  pen.restore()
}

fn across(frame: Rect, share: F64) -> F64 { frame.left + (frame.right - frame.left) * share }

fn seen(camera: Camera, point: Vector) -> Flat { camera.place_at(camera.project(point)) }
