import random { Rng }
import test_tabs { BrowserTab, css, wait }
import ./blade { Blade }
import ./body { Body }
import ./design { Rib, Tip }
import ./keeping { Kept }
import ./outline
import ./presets { Preset }
import ./outline
import ./helpers/designs { crooked_and_bitten }
import ./helpers/pixels { sheet_canvas, sheet_pixel, shows_wing_at, wing_opacity }
import ./helpers/readings { chosen_preset, figures }
import ./helpers/steps { click_all, drag_on_sheet, open_page, point_on_sheet }
import ./helpers/stored { last_edited, reload_with, store_kept }

with test_tabs

fn is_centered_at(tab: BrowserTab, target: Str, x_mm: F64, y_mm: F64) -> Bool {
  (paper, box) = (tab.bounding_box(css("#sheet")), tab.bounding_box(target))
  (x, y) = sheet_pixel(tab, x_mm, y_mm)
  (box.x + box.width / 2.0 - paper.x - x).hypot(box.y + box.height / 2.0 - paper.y - y) < 2.0
}

// These figures come from integrating the smooth outline separately, without any cells.
test "the figures and the balance mark follow the nut's weight" {
  tab = open_page()
  expect figures(tab) == ["127 mg", "525 mm²", "5.7 mm from mid-nut"]
  expect tab.is_visible("Wing, in 11 strips")
  tab.type("Nut", "10")
  expect figures(tab) == ["42 mg", "525 mm²", "17.4 mm from mid-nut"]
  expect is_centered_at(tab, css("#sheet .balance-mark"), 17.4, -1.2)
}

test "the balance mark follows the outline and the holes" {
  set_time_limit(120s)
  tab = open_page()
  var seed = Design { ..Preset.maple.design(), nut: 10 }
  tab.type("Nut", "10")
  for _ in 0..8 { tab.press_in("Wing tip", "right") }
  seed.drag(:tip, Spot { x: 520, y: -42 })
  expect marks_balance_of(seed, tab)

  tab.click("Nibble")
  for y in -140..=40 by 20 {
    drag_on_sheet(tab, (30.0, F64(y) / 10.0), (30.0, F64(y) / 10.0))
    seed.nibble(Spot { x: 300, y })
  }

  expect marks_balance_of(seed, tab) and not marks_balance_of(Design { ..seed, holes: [] }, tab)
}

fn marks_balance_of(seed: Design, tab: BrowserTab) -> Bool {
  point = Body(seed).balance
  is_centered_at(tab, css("#sheet .balance-mark"), point.x() / 10.0, point.y() / 10.0)
}

test "dragging the outline reshapes the wing, as one step to undo and redo" {
  tab = open_page()
  expect not shows_wing_at(tab, 26.4, -15.0) and tab.is_disabled("Undo")
  drag_on_sheet(tab, (28.0, -12.0), (28.0, -16.0))
  expect shows_wing_at(tab, 26.4, -15.0) and is_centered_at(tab, "Back edge 3", 26.4, -16.2)
  tab.click("Undo")
  expect not shows_wing_at(tab, 26.4, -15.0) and tab.is_disabled("Undo")
  tab.click("Redo")
  expect shows_wing_at(tab, 26.4, -15.0) and tab.is_disabled("Redo")
}

test "a drag that leaves the sheet stops at the longest wing, and ends when it's let go" {
  tab = open_page()
  drag_on_sheet(tab, (44.0, -4.2), (100.0, -4.2))
  point_on_sheet(tab, 30.0, 0.0)
  expect is_centered_at(tab, "Wing tip", 58.0, -4.2)
}

test "a drag on bare paper changes nothing" {
  tab = open_page()
  drag_on_sheet(tab, (56.0, 12.0), (30.0, 0.0))
  expect tab.is_disabled("Undo")
}

test "a second finger is ignored, and a touch that's interrupted lets go" {
  tab = open_page()
  (x, y) = sheet_pixel(tab, 44.0, -4.2)
  tab.finger_down(css("#sheet"), x, y)
  tab.finger_down(css("#sheet"), x - 100.0, y, finger: 2)
  tab.finger_move(css("#sheet"), x - 100.0, y + 40.0, finger: 2)
  expect tab.is_disabled("Undo")
  tab.cancel_touch()
  drag_on_sheet(tab, (44.0, -4.2), (50.0, 0.0))
  expect is_centered_at(tab, "Wing tip", 50.0, 0.0)
}

test "the arrow keys move a handle a millimeter" {
  tab = open_page()
  tab.press_in("Wing tip", "right")
  tab.press_in("Wing tip", "up")
  expect is_centered_at(tab, "Wing tip", 45.0, -3.2)
}

test "a preset replaces the design, and Undo brings the design back" {
  tab = open_page()
  tab.type("Nut", "33")
  expect chosen_preset(tab).is_empty()
  tab.click("Dart")
  expect tab.is_visible("240 mg") and chosen_preset(tab) == ["Dart"]
  tab.click("Undo")
  expect tab.value("Nut") == "33"
}

test "a nibble makes a hole of 9 mm², and mending fills it" {
  tab = open_page()
  tab.click("Nibble")
  drag_on_sheet(tab, (30.0, -5.0), (30.0, -5.0))
  expect not shows_wing_at(tab, 30.0, -5.0) and shows_wing_at(tab, 33.0, -5.0)
  expect figures(tab)[1] == "516 mm²"
  tab.click("Mend")
  drag_on_sheet(tab, (30.5, -5.0), (30.5, -5.0))
  expect shows_wing_at(tab, 30.0, -5.0) and figures(tab)[1] == "525 mm²"
}

test "a wing that can take no more bites says so, until some are mended" {
  tab = open_page()
  holes = List.filled(200, Spot { x: 250, y: -40 })
  reload_with(tab, Design { ..Preset.maple.design(), holes })
  tab.click("Nibble")
  expect tab.texts(css(".hint")) == ["A wing can take only 200 bites. Mend some to make more."]
  tab.click("Mend")
  tab.press_in("Mend here", "enter")
  tab.click("Nibble")
  expect tab.texts(css(".hint")) == ["Press or drag to bite. Whatever you cut loose drops off."]
}

test "a quick stroke across the wing cuts its end off, and one Undo restores it" {
  tab = open_page()
  tab.click("Nibble")
  drag_on_sheet(tab, (21.0, 10.0), (21.0, -20.0))
  expect shows_wing_at(tab, 15.0, -3.0) and not shows_wing_at(tab, 35.0, -3.0)
  expect tab.is_visible("Wing, in 5 strips")
  tab.click("Undo")
  expect shows_wing_at(tab, 35.0, -3.0) and tab.is_disabled("Undo")
}

test "hovering, or nibbling beside the wing, changes nothing" {
  tab = open_page()
  tab.click("Nibble")
  point_on_sheet(tab, 30.0, -5.0)
  drag_on_sheet(tab, (52.0, 10.0), (52.0, -15.0))
  expect tab.is_disabled("Undo")
}

test "the keyboard can nibble too" {
  tab = open_page()
  tab.click("Nibble")
  for _ in 0..5 { tab.press_in("Nibble here", "right") }
  tab.press("enter")
  expect not shows_wing_at(tab, 30.0, -4.0) and shows_wing_at(tab, 25.0, -4.0)
}

test "nibbling at the nut doesn't drop the wing that's joined to it" {
  tab = open_page()
  tab.click("Nibble")
  drag_on_sheet(tab, (0.0, 3.0), (0.0, -3.0))
  expect figures(tab)[1] == "525 mm²" and tab.is_disabled("Undo")
}

test "a stroke is one step to undo, whichever control had the focus" {
  set_time_limit(120s)
  (button, focused) =
    each(("Nibble", "Nut"), ("Nibble", "Nibble here"), ("Shape", "Nut"), ("Shape", "Wing tip"))

  tab = open_page()
  tab.click(button)
  tab.focus(focused)
  drag_on_sheet(tab, (26.0, -11.0), (26.0, -5.0))
  tab.click("Undo")
  expect figures(tab)[1] == "525 mm²" and tab.is_disabled("Undo")
}

// Whether a picture of the whole sheet has any paint on the outline, past 10 mm from the nut.
fn shows_end_of(seed: Design, tab: BrowserTab, picture: Str) -> Bool {
  List.filled_by(seed.tip.x - 100, i => F64(100 + i)).any(x => {
    y = outline.edges_at(seed, x).middle()
    wing_opacity(tab, x / 10.0, y / 10.0, picture: picture) > 0
  })
}

test "nothing is drawn of a steep, thin end that's bitten off, until it's mended" {
  set_time_limit(120s)
  tab = open_page()
  tab.click("Dart")
  drag_on_sheet(tab, (54.0, 0.0), (1.0, -21.0))
  drag_on_sheet(tab, (16.0, 5.5), (16.0, 15.0))
  drag_on_sheet(tab, (16.0, -5.5), (16.0, 15.0))
  expect figures(tab)[..2] == ["247 mg", "48 mm²"]
  whole = last_edited(tab) else panic("it has been edited")

  tab.click("Nibble")
  drag_on_sheet(tab, (10.0, 0.0), (10.0, 0.0))
  expect figures(tab)[..2] == ["243 mg", "25 mm²"] and tab.is_visible("Wing, in 3 strips")
  click_all(tab, ["Keep", "Toss seeds"])
  wait(200ms)
  pictures = [sheet_canvas, css(".shelf canvas"), css(".notes canvas")]
  expect pictures.map(picture => shows_end_of(whole, tab, picture)) == [false, false, false]
  expect pictures.all(picture => shows_wing_at(tab, 7.5, 0.0, picture: picture))

  tab.click("Mend")
  drag_on_sheet(tab, (10.0, 0.0), (10.0, 0.0))
  wait(200ms)
  expect figures(tab)[1] == "48 mm²"
  expect pictures.map(picture => shows_end_of(whole, tab, picture)) == [true, false, false]
}

fn distance_to(cells: [Spot], spot: Spot) -> F64 {
  F64(cells.map(cell => cell.squared_distance(spot)).min() else 1_000_000).sqrt()
}

test "the sheet shows the wing that a seed flies with, and no more, however crooked it is" {
  set_time_limit(300s)
  var rng = random.new(each(1, 2))
  tab = open_page()
  tab.resize(1366, 800, pixel_ratio: 2.0)
  for number in 1..=10 {
    seed = crooked_and_bitten(edit rng)
    store_kept(tab, Kept { id: "{number}", number, design: seed })
    tab.click("Kept design 1, 240 mg")
    wait(200ms)
    Blade { cells, scraps, .. } = Blade(seed)

    // These run just inside both edges, and begin past the nut.
    for x in 70..seed.tip.x by 7 {
      edges = outline.edges_at(seed, F64(x))
      for y in [edges.back + 3.0, edges.front - 3.0] {
        spot = Spot { x, y: y.round().to_int_clamped() }
        if not edges.surround(F64(spot.y)) or not (-220 < spot.y < 160) { continue }
        is_painted = wing_opacity(tab, F64(spot.x) / 10.0, F64(spot.y) / 10.0) > 0
        (to_cell, to_scrap) = (distance_to(cells, spot), distance_to(scraps, spot))
        if to_cell > 2.0 * to_scrap + 6.0 {
          expect (seed, spot, is_painted) == (seed, spot, false)
        } else if to_cell < 3.0 and to_scrap > 3.0 and distance_to(seed.holes, spot) > 20.0 {
          expect (seed, spot, is_painted) == (seed, spot, true)
        }
      }
    }
  }
}
