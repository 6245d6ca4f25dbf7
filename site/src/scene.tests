import test_tabs { BrowserTab, TestColor, css, wait }
import vectors { vec2 }
import ./design { Design }
import ./geometry { Flat }
import ./flight { Flight, Mark }
import ./presets { Preset }
import ./rotation { Fall }
import ./helpers/pixels { air_pixel, blue, difference, gold, pink, seed_pixel, world_pixel }
import ./helpers/readings { noted_seconds }
import ./helpers/steps { click_all, drag_on_sheet, open_page, point_in_air }
import ./helpers/tosses { flicked, flown_for, landed }

with test_tabs

fn color_in_air(tab: BrowserTab, x: F64, y: F64) -> TestColor {
  (across, down) = air_pixel(tab, x, y)
  tab.color_at(css("#air"), across, down)
}

// The colors along a level line between the trees, at a height in meters.
fn colors_across(tab: BrowserTab, height: F64) -> List<TestColor> {
  (left, down) = air_pixel(tab, -0.8, height)
  List.filled_by(100, i => tab.color_at(css("#air"), left + F64(i) * 4.0, down))
}

fn shows_ribbon(tab: BrowserTab, color: TestColor, height: F64) -> Bool {
  colors_across(tab, height).any(found => found.a > 30 and difference(found, color) < 20)
}

test "a ribbon has its fall's color, and is gone once the seeds have landed" {
  set_time_limit(120s)
  (preset, color, time) = each(("Maple", gold, 2s), ("Flake", pink, 1.5s), ("Dart", blue, 900ms))
  tab = open_page()
  click_all(tab, [preset, "12 seeds", "Real time", "Toss seeds"])
  wait(time)
  expect shows_ribbon(tab, color, 1.8)
  wait(4s)
  expect not shows_ribbon(tab, color, 0.4)
}

// Whether a stretch of ribbon is all one color, wherever it's wide enough to tell.
fn is_colored(tab: BrowserTab, stretch: [Mark], color: TestColor) -> Bool {
  found = stretch.map(mark => {
    (x, y) = world_pixel(tab, (mark.inner + mark.outer) / 2.0)
    tab.color_at(css("#air"), x, y)
  })

  clear = found.filter(pixel => pixel.a > 60)
  clear.size >= 10 and clear.all(pixel => difference(pixel, color) < 20)
}

test "each part of a ribbon keeps the color that the fall had when it was traced" {
  set_time_limit(120s)
  tab = open_page()
  click_all(tab, ["Dart", "Real time", "Toss seeds"])
  wait(900ms)
  leftmost = flown_for(0.9, Preset.dart.design(), 6, 1).flights[0]
  expect noted_seconds(tab) == 0.9 and leftmost.fall() == :dive

  // The seed itself covers the last ten marks. It turned from a flutter to a dive some 60 ago.
  newest_first = List.filled_by(200, age => leftmost.ribbon[leftmost.ribbon.size - 1 - age])
  expect is_colored(tab, newest_first[10..55], blue)
  expect is_colored(tab, newest_first[75..180], pink)
}

test "a seed is drawn where it landed" {
  tab = open_page()
  click_all(tab, ["Dart", "1 seed", "Real time", "Toss seeds"])
  wait(3s)
  at = landed(Preset.dart.design(), 1, 1).flights[0].motion.position
  expect color_in_air(tab, at.x, -0.33 * at.z).a == 255
  expect color_in_air(tab, at.x, 0.2 - 0.33 * at.z).a == 0
}

test "editing redraws the seeds in the hand, and not those in the air" {
  set_time_limit(120s)
  tab = open_page()
  click_all(tab, ["12 seeds", "Real time", "Toss seeds"])
  wait(1500ms)
  tab.click("Pause")
  heights = [1.6, 1.7, 1.8, 1.9, 2.0]
  in_hand = colors_across(tab, 2.76)
  in_air = heights.flat_map(height => colors_across(tab, height))
  expect in_air.any(color => color.a == 255)

  tab.type("Nut", "250")
  tab.click("Nibble")
  drag_on_sheet(tab, (10.0, 10.0), (10.0, -20.0))
  wait(300ms)
  expect colors_across(tab, 2.76) != in_hand
  expect heights.flat_map(height => colors_across(tab, height)) == in_air
}

// The widths are in pixels, of the bright letters and of the dark rim around them.
data Word { color: TestColor?, letters_width: Int, rim_width: Int }

fn width_where(row: [TestColor], is_ink: fn(TestColor) -> Bool) -> Int {
  (some(first), some(last)) = (row.find_where(is_ink), row.find_last_where(is_ink)) else return 0
  last - first + 1
}

// Reads a line of pixels through the middle of the small letters.
fn word_beneath(tab: BrowserTab, flight: Flight) -> Word {
  (x, y) = seed_pixel(tab, flight)
  row = List.filled_by(61, i => tab.color_at(css("#air"), x + F64(i - 30), y + 21.0))
  Word {
    color: [gold, pink, blue].first_where(color => row.any(found => difference(found, color) < 60)),
    letters_width: width_where(row, found => found.a > 150 and found.r + found.g + found.b > 250),
    rim_width: width_where(row, found => found.a > 150),
  }
}

// A test can't read a canvas's text, and fonts differ. But in any of them, "dive" is shorter than
// "whirl", which is shorter than "flutter".
fn expect_three_words(whirl: Word, flutter: Word, dive: Word) {
  expect whirl.color == gold and flutter.color == pink and dive.color == blue
  expect 15 < dive.letters_width < whirl.letters_width < flutter.letters_width
  for word in [whirl, flutter, dive] { expect 1 <= word.rim_width - word.letters_width <= 7 }
}

test "the word beneath a seed names its fall, in the air and on the ground" {
  set_time_limit(120s)
  tab = open_page()
  click_all(tab, ["1 seed", "Real time"])
  var in_air = List<Word>(), on_ground = List<Word>()
  for i, (preset, time) in [(Preset.maple, 2s), (Preset.flake, 2s), (Preset.dart, 900ms)] {
    click_all(tab, [preset.label, "Toss seeds"])
    wait(time)
    flying = flown_for(noted_seconds(tab), preset.design(), 1, i + 1).flights[0]
    expect not flying.has_landed
    in_air.push(word_beneath(tab, flying))
    wait(4s)
    on_ground.push(word_beneath(tab, landed(preset.design(), 1, i + 1).flights[0]))
  }

  for words in [in_air, on_ground] { expect_three_words(words[0], words[1], words[2]) }
}

test "the seeds of one handful each have their own word" {
  set_time_limit(120s)
  tab = open_page()
  tab.click("Dart")
  tab.type("Nut", "35")
  click_all(tab, ["Real time", "Toss seeds"])
  wait(5s)
  seeds = landed(Design { ..Preset.dart.design(), nut: 35 }, 6, 1).flights
  words = [Fall.whirl, Fall.flutter, Fall.dive].map(fall => {
    word_beneath(
      tab,
      seeds.first_where(seed => seed.fall() == fall) else panic("this toss has all three falls"),
    )
  })

  expect_three_words(words[0], words[1], words[2])
}

// Draws the hand back, and whips it to its usual place fast enough for a throw of the full 6 m/s.
fn flick_darts(width: Int, heading: Flat) -> BrowserTab {
  tab = open_page()
  tab.resize(width, 800)
  click_all(tab, ["Dart", "Real time"])
  point_in_air(tab, 0.2, 2.7)
  tab.pointer_down()
  point_in_air(tab, 0.2 - heading.x, 2.7 - heading.y)
  wait(1s)
  point_in_air(tab, 0.2 - heading.x, 2.7 - heading.y)
  point_in_air(tab, 0.2, 2.7)
  tab.pointer_up()
  tab
}

table ribbon_color(fall: Fall?) -> TestColor {
  some(:whirl)   => gold
  some(:flutter) => pink
  some(:dive)    => blue
  none           => TestColor { r: 232, g: 226, b: 245 }
}

// Unlike a ribbon, an arrowhead is solid.
fn is_solid(tab: BrowserTab, x: F64, y: F64, color: TestColor) -> Bool {
  found = tab.color_at(css("#air"), x, y)
  found.a == 255 and difference(found, color) < 6
}

test "darts that are thrown straight up are marked at the top edge, until they're back" {
  set_time_limit(120s)
  tab = flick_darts(1366, vec2(0.0, 1.0))
  var ever_marked = Set<Int>()
  for tenths in 1..=12 {
    wait(100ms)
    expect noted_seconds(tab) == F64(tenths) / 10.0
    darts = flicked(vec2(0.0, 6.0), 108 * tenths).tosses[0].flights
    for i, dart in darts {
      (x, y) = seed_pixel(tab, dart)
      is_marked = is_solid(tab, x, 7.0, ribbon_color(dart.fall()))
      expect (tenths, i, is_marked) == (tenths, i, y < 0.0)
      if is_marked { ever_marked.add(i) }
    }
  }

  expect ever_marked.size == 6
}

test "on a phone, darts that land off to the left are marked there until the next toss" {
  set_time_limit(120s)
  tab = flick_darts(390, vec2(-1.0, 0.0))
  wait(3s)
  farthest = flicked(vec2(-6.0, 0.0), 3000).tosses[0].flights[..2]
  expect farthest.map(dart => dart.motion.position.x.round_to(1)) == [-3.1, -2.6]
  heights = farthest.map(dart => seed_pixel(tab, dart).1)
  for y in heights {
    // It's broad at its base, and narrow at the edge.
    expect is_solid(tab, 9.0, y + 4.0, blue) and is_solid(tab, 9.0, y - 4.0, blue)
    expect is_solid(tab, 3.0, y, blue) and not is_solid(tab, 2.0, y + 5.0, blue)
  }

  click_all(tab, ["Toss seeds", "Pause"])
  wait(100ms)
  for y in heights { expect tab.color_at(css("#air"), 7.0, y).a == 0 }
}

test "the close-up doesn't hide an arrowhead above it or beside it" {
  set_time_limit(120s)
  heading = vec2(0.9, 0.8)
  tab = flick_darts(1366, heading)
  (air, card) = (tab.bounding_box(css("#air")), tab.bounding_box(css(".close-up")))
  (left, right, top) = (card.x - air.x, card.x + card.width - air.x, card.y - air.y)

  wait(500ms)
  above = flicked(heading.normalize_or_zero() * 6.0, 540).tosses[0].flights[1]
  (x, color_above) = (seed_pixel(tab, above).0, ribbon_color(above.fall()))
  expect left < x < right
  expect is_solid(tab, x, 7.0, color_above) and not is_solid(tab, x, top, color_above)

  wait(100ms)
  beside = flicked(heading.normalize_or_zero() * 6.0, 648).tosses[0].flights[5]
  (y, color) = (seed_pixel(tab, beside).1, ribbon_color(beside.fall()))
  expect top < y < top + card.height
  expect is_solid(tab, air.width - 7.0, y, color) and not is_solid(tab, right, y, color)
}

// How far a word's color stretches along a line, in pixels.
fn letters_along(tab: BrowserTab, from: Flat, step: Flat, count: Int, color: TestColor) -> Int {
  line = List.filled_by(count, i => from + step * F64(i))
  colors = line.map(at => tab.color_at(css("#air"), at.x, at.y))
  width_where(colors, found => found.a > 150 and difference(found, color) < 60)
}

test "on a phone, darts that land at the side and the very front have whole words" {
  set_time_limit(120s)
  tab = open_page()
  tab.resize(390, 844)
  click_all(tab, ["Dart", "Real time"])
  point_in_air(tab, 0.2, 2.7)
  tab.pointer_down()
  wait(80ms)
  point_in_air(tab, -0.9, 2.7)
  tab.pointer_up()
  wait(5s)

  darts = flicked(vec2(-6.0, 0.0), 3000, from: vec2(-0.9, 2.7)).tosses[0].flights
  (side, front) = (seed_pixel(tab, darts[3]), seed_pixel(tab, darts[4]))
  expect 0.0 < side.0 < 10.0 and darts[3].fall() == :dive
  expect front.1 > 440.0 and darts[4].fall() == :flutter
  expect tab.color_at(css("#air"), front.0, front.1).a == 255

  (right, down) = (vec2(1.0, 0.0), vec2(0.0, 1.0))
  expect letters_along(tab, vec2(front.0 - 30.0, front.1 - 20.0), right, 60, pink) > 20
  expect letters_along(tab, vec2(12.0, side.1 + 21.0), right, 40, blue) > 10

  // Below the arrowheads of the darts that are out of view, no letter is at the side.
  for x in 0..4 {
    expect letters_along(tab, vec2(F64(x), 390.0), down, 70, blue) == 0
  }

  expect is_solid(tab, 7.0, seed_pixel(tab, darts[0]).1, blue)
}

// Only a word has this dark rim, away from the scene's edges.
fn is_rim(tab: BrowserTab, x: F64, y: F64) -> Bool {
  found = tab.color_at(css("#air"), x, y)
  found.a > 150 and difference(found, TestColor { r: 20, g: 26, b: 43 }) < 60
}

test "no word is written beneath the close-up, or over the handful's caption" {
  set_time_limit(180s)
  heading = each(vec2(0.9, 0.8), vec2(0.1, 1.0))
  tab = flick_darts(1366, heading)
  (air, card) = (tab.bounding_box(css("#air")), tab.bounding_box(css(".close-up")))
  (middle, baseline) = air_pixel(tab, 0.2, 2.94)
  var passes = 0
  for tenths in 1..=14 {
    wait(100ms)
    for dart in flicked(heading.normalize_or_zero() * 6.0, 108 * tenths).tosses[0].flights {
      // This is the middle of a word that's beneath its seed.
      (x, y) = (seed_pixel(tab, dart).0, seed_pixel(tab, dart).1 + 21.0)
      is_at_card = card.x + 20.0 < x + air.x < card.x + card.width - 20.0 and 40.0 < y < card.height
      is_at_caption = (x - middle).abs() < 25.0 and (y - (baseline - 13.0)).abs() < 8.0
      if dart.fall() is none or not (is_at_card or is_at_caption) { continue }
      passes += 1
      for aside in -12..=12 { expect not is_rim(tab, x + F64(aside), y) }
    }
  }

  expect passes > 0
}
