// Editing the design never changes a seed that has been thrown, and always changes the next.
import test_tabs { BrowserTab, TestColor, css, role, wait }
import ./design { Design, Spot, Tip }
import ./flight { Flight }
import ./presets { Preset }
import ./helpers/pixels { expect_lace_face_on, is_arrow, seed_pixel }
import ./helpers/readings { expect_readings_of, figures, noted, noted_seconds }
import ./helpers/steps { click_all, drag_on_sheet, open_page }
import ./helpers/tosses { flown_for, landed }

with test_tabs

// Every way to edit, in an order in which each one changes a design that starts as the lace.
type Edit =
  | mend
  | undo
  | undo_by_key
  | redo
  | redo_by_key
  | copy_latest
  | nibble
  | nibble_by_key
  | drag
  | nudge
  | weigh
  | copy_earlier
  | preset

fn stroke(tab: BrowserTab, tool: Str, from: (F64, F64), to: (F64, F64)) {
  tab.click(tool)
  drag_on_sheet(tab, from, to)
}

fn make(change: Edit, tab: BrowserTab) {
  before = figures(tab)
  match change {
    :mend => stroke(tab, "Mend", (13.0, -3.0), (24.0, -8.4))
    :undo => tab.click("Undo")
    :undo_by_key => tab.press("ctrl+z")
    :redo => tab.click("Redo")
    :redo_by_key => tab.press("ctrl+shift+z")
    :copy_latest => tab.click("Edit a copy of toss 2")
    :nibble => stroke(tab, "Nibble", (32.0, -15.0), (25.0, 0.0))
    :nibble_by_key => for key in ["left", "left", "enter"] { tab.press_in("Nibble here", key) }
    :drag => stroke(tab, "Shape", (17.6, -10.0), (17.6, -17.0))
    :nudge => tab.press_in("Front edge 1", "up")
    :weigh => tab.type("Nut", "250")
    :copy_earlier => tab.click("Edit a copy of toss 1")
    :preset => tab.click("Dart")
  }

  wait(200ms)
  expect (change, figures(tab)) != (change, before)
}

fn toss_flake_and_lace() -> BrowserTab {
  tab = open_page()
  click_all(tab, ["1 seed", "Flake", "Toss seeds", "Lace", "Toss seeds"])
  tab
}

fn grid_of(tab: BrowserTab, canvas: Str, spacing: Int) -> List<TestColor> {
  box = tab.bounding_box(canvas)
  var colors = List<TestColor>()
  for y in 0..box.height.to_int_clamped() by spacing {
    for x in 0..box.width.to_int_clamped() by spacing {
      colors.push(tab.color_at(canvas, F64(x), F64(y)))
    }
  }

  colors
}

fn grid_around(tab: BrowserTab, seed: Flight) -> List<TestColor> {
  (x, y) = seed_pixel(tab, seed)
  List.filled_by(
    121,
    i => tab.color_at(css("#air"), x + F64(i % 11 - 5) * 5.0, y + F64(i / 11 - 5) * 5.0),
  )
}

fn close_up_picture(tab: BrowserTab) -> List<TestColor> { grid_of(tab, css(".close-up canvas"), 8) }

// The close-up, each seed in the scene, and each one's thumbnail in the notes.
fn pictures_of(seeds: [Flight], tab: BrowserTab) -> List<List<TestColor>> {
  var pictures: List<List<TestColor>> = [close_up_picture(tab)]
  for i, seed in seeds {
    pictures.push(grid_around(tab, seed))
    pictures.push(grid_of(tab, css(".notes tbody tr:nth-child({i + 1}) canvas"), 6))
  }

  pictures
}

fn reports(tab: BrowserTab) -> List<Text> {
  tab.texts(css(".close-up :is(strong, dd), .recall small")) + noted(tab, 1) + noted(tab, 2)
}

fn expect_no_edit_to_show(seeds: [Flight], tab: BrowserTab) {
  (pictures, reported) = (pictures_of(seeds, tab), reports(tab))
  for picture in pictures { expect picture.any(color => color.a == 255) }

  for change in Edit.all {
    make(change, tab)
    expect (change, reports(tab)) == (change, reported)
    for i, picture in pictures_of(seeds, tab) {
      expect (change, i, picture == pictures[i]) == (change, i, true)
    }
  }

  // A thumbnail is only drawn when it appears.
  for chapter in ["Challenges 0/7", "Field notes"] { tab.click(role(:tab, chapter)) }
  expect pictures_of(seeds, tab) == pictures
}

test "no edit changes how a seed in the air is drawn or reported" {
  set_time_limit(300s)
  tab = toss_flake_and_lace()
  tab.click("Real time")
  wait(2s)
  tab.click("Pause")
  wait(200ms)
  seconds = noted_seconds(tab)
  flake = flown_for(seconds, Preset.flake.design(), 1, 1)
  lace = flown_for(seconds, Preset.lace.design(), 1, 2)
  expect flake.airborne_count() == 1 and close_up_picture(tab).any(is_arrow)
  expect_no_edit_to_show(flake.flights + lace.flights, tab)
}

test "no edit changes how a seed on the ground is drawn or reported" {
  set_time_limit(300s)
  tab = toss_flake_and_lace()
  tab.click("Real time")
  wait(6s)
  (flake, lace) = (landed(Preset.flake.design(), 1, 1), landed(Preset.lace.design(), 1, 2))
  expect_no_edit_to_show(flake.flights + lace.flights, tab)
}

test "nothing that's done with the shelf changes how a thrown seed is drawn or reported" {
  set_time_limit(300s)
  has_landed = each(true, false)
  tab = open_page()
  click_all(tab, ["Keep", "Lace", "1 seed", "Real time", "Toss seeds"])
  wait(if has_landed { 5s } else { 2s })
  tab.click("Pause")
  wait(200ms)
  if has_landed { expect_lace_face_on(tab) }
  seeds = flown_for(if has_landed { 5.0 } else { 2.0 }, Preset.lace.design(), 1, 1).flights
  (pictures, reported) = (pictures_of(seeds, tab), reports(tab))
  for picture in pictures { expect picture.any(color => color.a == 255) }

  for button in ["Kept design 1, 95 mg", "Remove kept design 1, 95 mg", "Remove", "Keep"] {
    tab.click(button)
    wait(200ms)
    expect (button, reports(tab)) == (button, reported)
    expect (button, pictures_of(seeds, tab) == pictures) == (button, true)
  }
}

test "seeds that fly through every kind of edit land just as they would have" {
  set_time_limit(120s)
  tab = toss_flake_and_lace()
  for change in Edit.all { make(change, tab) }
  expect tab.is_visible("Air’s push on each strip") and noted_seconds(tab) > 0.5

  tab.click("Real time")
  wait(5s)
  (flake, lace) = (landed(Preset.flake.design(), 1, 1), landed(Preset.lace.design(), 1, 2))
  expect noted(tab, 1) == ["1", "0", "0", "{lace.longest_seconds().to_fixed(1)} s"]
  expect noted(tab, 2) == ["0", "1", "0", "{flake.longest_seconds().to_fixed(1)} s"]
  expect_readings_of(lace.flights[0], tab)
  for seed in flake.flights + lace.flights {
    (x, y) = seed_pixel(tab, seed)
    expect tab.color_at(css("#air"), x, y).a == 255
  }
}

test "the next toss flies with the edited outline, holes and nut" {
  set_time_limit(120s)
  tab = open_page()
  click_all(tab, ["1 seed", "Real time", "Toss seeds"])
  tab.press_in("Wing tip", "right")
  tab.click("Nibble")
  tab.press_in("Nibble here", "enter")
  tab.type("Nut", "140")
  tab.click("Toss seeds")
  wait(5s)

  tip = Tip { x: 450, y: -42 }
  edited = Design { ..Preset.maple.design(), tip, nut: 140, holes: [Spot { x: 250, y: -40 }] }
  expect_readings_of(landed(edited, 1, 2).flights[0], tab)
}

// Pictures of wings are cached, so one that's nearly the same could be taken for it.
test "a seed is drawn with its own wing, whatever was thrown before it" {
  set_time_limit(180s)
  (tool, from, to) = each(
    ("Nibble", (21.0, 10.0), (21.0, -20.0)),
    ("Shape", (26.4, -12.2), (26.4, -2.0)),
    ("Shape", (44.0, -4.2), (30.0, 6.0)),
  )

  pictures = ["Maple", "Dart"].map(earlier => {
    tab = open_page()
    click_all(tab, ["1 seed", "Real time", earlier, "Toss seeds"])
    wait(200ms)
    tab.click("Maple")
    stroke(tab, tool, from, to)
    tab.click("Toss seeds")
    wait(500ms)
    picture = close_up_picture(tab)
    tab.close()
    picture
  })

  expect pictures[0].any(color => color.a == 255) and pictures[0] == pictures[1]
}
