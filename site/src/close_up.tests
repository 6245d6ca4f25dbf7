import test_tabs { BrowserTab, TestColor, css, wait }
import vectors { vec2 }
import ./presets { Preset }
import ./geometry { Flat, Vector }
import ./helpers { noted_seconds, open_page }
import ./wind { Wind }
import ./helpers/tosses { flown_for, landed }

with test_tabs

// The spin, the tumble, the tilt and the speed.
fn numbers(tab: BrowserTab) -> List<F64> {
  tab.texts(css(".close-up dd")).filter_map(text => text.replace("°", "").cut(' ').0.to_float())
}

pub fn expect_readings_of(flight: Flight, tab: BrowserTab) {
  rotation = flight.meter.reading()
  expect numbers(tab) == [
    rotation.spin.abs().round_to(1),
    rotation.tumble.round_to(1),
    (rotation.tilt.asin() * 57.296).round(),
    -flight.motion.velocity.y.round_to(1),
  ]
}

pub fn is_arrow(color: TestColor) -> Bool { color.a > 60 and color.g > color.r + 40 }

// Whether a green arrow crosses the picture, at a share of the way down it.
fn shows_arrow(tab: BrowserTab, down: F64) -> Bool {
  canvas = css(".close-up canvas")
  box = tab.bounding_box(canvas)
  for i in 0..100 {
    color = tab.color_at(canvas, box.width * F64(i) / 100.0, box.height * down)
    if is_arrow(color) { return true }
  }

  false
}

fn toss_one(preset: Str) -> BrowserTab {
  tab = open_page()
  for button in [preset, "1 seed", "Real time", "Toss seeds"] { tab.click(button) }
  tab
}

test "the air pushes up on a whirling maple until it lands" {
  tab = toss_one("Maple")
  wait(2500ms)
  expect tab.texts(css(".close-up strong")) == ["Whirl"] and tab.is_visible("Sinking")
  expect shows_arrow(tab, 0.35) and not shows_arrow(tab, 0.8)
  tab.click("Gust")
  wait(400ms)
  expect tab.is_visible("Rising")
  wait(4s)
  expect tab.is_visible("As it landed") and not shows_arrow(tab, 0.35)
}

test "the readings are those of the same seed, flown away from the page" {
  set_time_limit(120s)
  (preset, label) = each((Preset.maple, "Whirl"), (Preset.flake, "Flutter"), (Preset.dart, "Dive"))
  tab = toss_one(preset.label)
  wait(5s)
  expect tab.texts(css(".close-up strong")) == [label]
  expect_readings_of(landed(preset.design(), 1, 1).flights[0], tab)
}

fn shows_arrow_near(tab: BrowserTab, at: Flat) -> Bool {
  [-1.0, 0.0, 1.0].any(aside => is_arrow(tab.color_at(css(".close-up canvas"), at.x + aside, at.y)))
}

fn as_seen(flight: Flight, along_body: Vector) -> Flat {
  step = flight.motion.to_world(along_body)
  vec2(step.x, 0.33 * step.z - step.y)
}

test "each strip of the latest seed has an arrow along its own push" {
  tab = toss_one("Dart")
  for button in ["Ash", "Toss seeds", "Flake"] { tab.click(button) }
  wait(1500ms)
  thrown = flown_for(noted_seconds(tab), Preset.ash.design(), 1, 2)
  (body, flight) = (thrown.body, thrown.flights[0])
  expect_readings_of(flight, tab)

  box = tab.bounding_box(css(".close-up canvas"))
  (center, room) = (vec2(box.width * 0.5, box.height * 0.66), box.height * 0.56)
  pushes = flight.pushes(body, Wind())
  expect pushes.size == 12
  for push in pushes {
    foot = center + as_seen(flight, push.at) * room / (body.far_end().length() + 0.002)
    length = room * 1.1 * (push.force.length() / body.kg / 9.81).sqrt()
    shaft = as_seen(flight, push.force.normalize_or_zero()) * length
    expect shows_arrow_near(tab, foot + shaft * 0.9)
  }
}

// The lace reaches from 5 mm behind its nut's middle to 44 mm in front, and from 3.8 mm above it to
// 12.2 mm below. With 0.8 mm to spare at each end, that fills the picture's width.
pub fn expect_lace_face_on(tab: BrowserTab) {
  canvas = css(".close-up canvas")
  box = tab.bounding_box(canvas)
  scale = box.width / 506.0
  nut = vec2(58.0 * scale, box.height / 2.0 - 41.0 * scale)
  for hole in Preset.lace.design().holes {
    at = nut + vec2(F64(hole.x), -F64(hole.y)) * scale
    expect (hole, tab.color_at(canvas, at.x, at.y).a) == (hole, 0)
  }

  for (x, y) in [(-42.0, 0.0), (100.0, 0.0), (220.0, 28.0), (335.0, -108.0), (430.0, -42.0)] {
    expect (x, tab.color_at(canvas, nut.x + x * scale, nut.y - y * scale).a) == (x, 255)
  }
}

test "a seed that has landed is shown face on with its holes, as large as fits" {
  set_time_limit(120s)
  tab = toss_one("Dart")
  wait(2s)
  for button in ["Lace", "Toss seeds", "Flake"] { tab.click(button) }
  wait(5s)
  expect_lace_face_on(tab)
  expect_readings_of(landed(Preset.lace.design(), 1, 2).flights[0], tab)
  tab.resize(390, 800)
  wait(200ms)
  expect_lace_face_on(tab)
}
