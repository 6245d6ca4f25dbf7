import test_tabs { BrowserTab, TestColor, css, wait }
import vectors { vec2 }
import ./presets { Preset }
import ./geometry { Flat, Vector }
import ./wind { Wind }
import ./helpers/pixels { expect_lace_face_on, is_arrow }
import ./helpers/readings { expect_readings_of, noted_seconds }
import ./helpers/steps { click_all, open_page }
import ./helpers/tosses { flown_for, landed }

with test_tabs

// Whether a green arrow crosses the picture, at a share of the way down it.
fn shows_arrow(tab: BrowserTab, down: F64) -> Bool {
  canvas = css(".close-up canvas")
  box = tab.bounding_box(canvas)
  for i in 0..100 {
    color = tab.color_at(canvas, box.width * F64(i) / 100.0, box.height * down)
    if is_arrow(color) { return true }
  }

  false
}

fn toss_one(preset: Str) -> BrowserTab {
  tab = open_page()
  click_all(tab, [preset, "1 seed", "Real time", "Toss seeds"])
  tab
}

test "the air pushes up on a whirling maple until it lands" {
  tab = toss_one("Maple")
  wait(2500ms)
  expect tab.texts(css(".close-up strong")) == ["Whirl"] and tab.is_visible("Sinking")
  expect shows_arrow(tab, 0.35) and not shows_arrow(tab, 0.8)
  tab.click("Gust")
  wait(400ms)
  expect tab.is_visible("Rising")
  wait(4s)
  expect tab.is_visible("As it landed") and not shows_arrow(tab, 0.35)
}

test "the readings are those of the same seed, flown away from the page" {
  set_time_limit(120s)
  (preset, label) = each((Preset.maple, "Whirl"), (Preset.flake, "Flutter"), (Preset.dart, "Dive"))
  tab = toss_one(preset.label)
  wait(5s)
  expect tab.texts(css(".close-up strong")) == [label]
  expect_readings_of(landed(preset.design(), 1, 1).flights[0], tab)
}

fn shows_arrow_near(tab: BrowserTab, at: Flat) -> Bool {
  [-1.0, 0.0, 1.0].any(aside => is_arrow(tab.color_at(css(".close-up canvas"), at.x + aside, at.y)))
}

fn as_seen(flight: Flight, along_body: Vector) -> Flat {
  step = flight.motion.to_world(along_body)
  vec2(step.x, 0.33 * step.z - step.y)
}

test "each strip of the latest seed has an arrow along its own push" {
  tab = toss_one("Dart")
  click_all(tab, ["Ash", "Toss seeds", "Flake"])
  wait(1500ms)
  thrown = flown_for(noted_seconds(tab), Preset.ash.design(), 1, 2)
  (body, flight) = (thrown.body, thrown.flights[0])
  expect_readings_of(flight, tab)

  box = tab.bounding_box(css(".close-up canvas"))
  (center, room) = (vec2(box.width * 0.5, box.height * 0.66), box.height * 0.56)
  pushes = flight.pushes(body, Wind())
  expect pushes.size == 12
  for push in pushes {
    foot = center + as_seen(flight, push.at) * room / (body.far_end().length() + 0.002)
    length = room * 1.1 * (push.force.length() / body.kg / 9.81).sqrt()
    shaft = as_seen(flight, push.force.normalize_or_zero()) * length
    expect shows_arrow_near(tab, foot + shaft * 0.9)
  }
}

test "a seed that has landed is shown face on with its holes, as large as fits" {
  set_time_limit(120s)
  tab = toss_one("Dart")
  wait(2s)
  click_all(tab, ["Lace", "Toss seeds", "Flake"])
  wait(5s)
  expect_lace_face_on(tab)
  expect_readings_of(landed(Preset.lace.design(), 1, 2).flights[0], tab)
  tab.resize(390, 800)
  wait(200ms)
  expect_lace_face_on(tab)
}
