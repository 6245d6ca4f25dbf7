import test_tabs { BoundingBox, BrowserTab, css, wait }
import ./helpers/readings { noted, notice, race_status }
import ./helpers/steps {
  click_all, crowded_page, keep_nuts, open_page, pick_only, race_to_the_end, remove,
}
import ./helpers/stored { Stored, keep_unheard }

with test_tabs

// The shelf reads like this. So do its picks, which end the row, if the meadow is in view.
fn expect_shelf(tab: BrowserTab, items: [Text]) {
  expect tab.texts(css(".shelf li")) == items
  if tab.is_visible(css(".picker")) {
    picks = tab.texts(css(".picker button:not(.champion)"))
    expect picks[..6] == ["Workbench", "Maple", "Ash", "Flake", "Dart", "Lace"]
    expect picks[6..] == items
  }
}

test "each kept entrant shows its distance on the shelf and on its pick, and in their names" {
  set_time_limit(120s)
  tab = open_page()
  keep_nuts(tab, [95, 83, 150])
  tab.click("Race")
  expect_shelf(tab, ["150 mg", "83 mg", "95 mg"])
  race_to_the_end(tab, ["kept design 1, 150 mg", "kept design 2, 83 mg"])
  expect race_status(tab) == "Kept (B) wins, at 7.43 m. That’s a new champion!"
  expect_shelf(tab, ["150 mg 5.64 m", "83 mg 7.43 m", "95 mg"])
  for i, name in ["1, 150 mg, 5.64 m", "2, 83 mg, 7.43 m", "3, 95 mg"] {
    expect tab.name_of(css(".shelf li:nth-child({i + 1}) .choose")) == "Kept design {name}"
    expect tab.name_of(css(".picker button:nth-child({i + 8})")) == "Race kept design {name}"
  }
}

test "a preset's distance goes to its kept twin, but not until the whole race has ended" {
  set_time_limit(120s)
  tab = open_page()
  click_all(tab, ["Dart", "Keep", "Flake", "Keep", "Race", "Real time"])
  pick_only(tab, ["Dart", "Flake", "Ash"])
  tab.click("Start")
  wait(2s)
  expect_shelf(tab, ["15 mg", "240 mg"])
  wait(3s)
  expect race_status(tab) == "Ash wins, at 5.47 m. That’s a new champion!"
  expect_shelf(tab, ["15 mg 4.62 m", "240 mg 0.56 m"])
}

test "a design that's kept from the present results has its distance at once, and after a reload" {
  set_time_limit(120s)
  tab = open_page()
  tab.type("Nut", "120")
  click_all(tab, ["Race", "Start", "Finish", "Back to the trees", "Keep"])
  expect_shelf(tab, ["120 mg 5.94 m"])
  keep_nuts(tab, [121])
  click_all(tab, ["Maple", "Keep"])
  items: List<Text> = ["95 mg 7.17 m", "121 mg", "120 mg 5.94 m"]
  expect_shelf(tab, items)
  tab.reload()
  expect_shelf(tab, items)
}

test "results that have gone at the next Start give a newly kept design nothing" {
  set_time_limit(120s)
  tab = open_page()
  click_all(tab, ["Race", "Start", "Finish"])
  pick_only(tab, ["Flake", "Dart"])
  click_all(tab, ["Start", "Keep", "Finish", "Ash", "Keep"])
  expect_shelf(tab, ["100 mg", "95 mg"])
}

test "an abandoned race writes nothing, and nor does a toss" {
  set_time_limit(180s)
  tab = open_page()
  click_all(tab, ["Lace", "Keep", "Race", "Real time"])
  pick_only(tab, ["kept design 1, 95 mg", "Dart"])
  tab.click("Start")
  race_to_the_end(tab, ["Ash", "Dart"])
  click_all(tab, ["Back to the trees", "6 seeds", "Toss seeds"])
  wait(8s)
  expect noted(tab, 1)[..3].sum(count => count.to_int() else panic("not a count")) == 6
  expect_shelf(tab, ["95 mg"])
  tab.click("Race")
  race_to_the_end(tab, ["kept design 1, 95 mg", "Dart"])
  expect_shelf(tab, ["95 mg 7.04 m"])
}

test "a distance reaches another tab, where a newly kept design has none" {
  set_time_limit(120s)
  first = open_page()
  click_all(first, ["Ash", "Keep"])
  second = open_page()
  second.click("Race")
  race_to_the_end(second, ["Ash", "Dart"])
  wait(100ms)
  expect_shelf(first, ["100 mg 5.47 m"])
  click_all(first, ["Dart", "Keep"])
  wait(100ms)
  for tab in [first, second] { expect_shelf(tab, ["240 mg", "100 mg 5.47 m"]) }

  // Nor does it get one when the tab that has its results keeps something else.
  click_all(second, ["Flake", "Keep"])
  expect_shelf(second, ["15 mg", "240 mg", "100 mg 5.47 m"])
}

test "a distance goes to the design that raced, and not to one that has only its nut or outline" {
  set_time_limit(120s)
  tab = open_page()
  click_all(tab, ["Lace", "Keep", "Maple", "Race", "Start"])

  // The maple is kept during its race with Ash, and by the end the workbench holds another.
  keep_nuts(tab, [95, 100])
  expect_shelf(tab, ["100 mg", "95 mg", "95 mg"])
  tab.click("Finish")
  expect_shelf(tab, ["100 mg", "95 mg 7.17 m", "95 mg"])
}

test "the champion's distance goes to its kept twin when it races again" {
  set_time_limit(120s)
  tab = open_page()
  click_all(tab, ["Race", "Start", "Finish"])
  tab.reload()
  click_all(tab, ["Keep", "Race"])
  expect_shelf(tab, ["95 mg"])
  race_to_the_end(tab, ["the champion, 95 mg, 7.17 m", "Dart"])
  expect_shelf(tab, ["95 mg 7.17 m"])
}

test "a distance is removed with its design, and isn't there when that's kept again" {
  set_time_limit(120s)
  tab = open_page()
  click_all(tab, ["Ash", "Keep", "Maple", "Keep", "Race", "Start", "Finish"])
  tab.reload()
  expect_shelf(tab, ["95 mg 7.17 m", "100 mg 5.47 m"])
  remove(tab, 95)
  expect tab.stored_keys(:unsent).count(key => key.starts_with(Stored.distance.prefix)) == 1
  tab.click("Keep")
  expect_shelf(tab, ["95 mg", "100 mg 5.47 m"])
}

test "a race writes on the shelf that's stored, though this tab has missed its changes" {
  set_time_limit(120s)
  tab = open_page()
  click_all(tab, ["Ash", "Keep", "Maple", "Race", "Start"])
  for key in tab.stored_keys(:unsent) { tab.store(:unsent, key, none, is_heard: false) }
  keep_unheard(tab, 95)
  design = Stored.kept.read(tab, id: "95")
  tab.click("Finish")
  expect tab.stored_keys(:unsent)
    == [Stored.champion.key(id: "717"), Stored.distance.key(id: "95"), Stored.kept.key(id: "95")]
  expect Stored.kept.read(tab, id: "95") == design
  tab.reload()
  expect_shelf(tab, ["95 mg 7.17 m"])
}

test "when two tabs race at once, both show all of the distances" {
  set_time_limit(180s)
  tabs = [open_page(), open_page()]
  click_all(tabs[0], ["Dart", "Keep", "Ash", "Keep", "Flake", "Keep"])
  for i, tab in tabs {
    click_all(tab, ["Race", "Real time"])
    pick_only(tab, [["Ash", "Flake"][i], "Dart"])
  }

  for tab in tabs { tab.click("Start") }
  wait(5s)
  for tab in tabs {
    expect_shelf(tab, ["15 mg 4.62 m", "100 mg 5.47 m", "240 mg 0.56 m"])
  }
}

test "a distance that can't be read shows as none, and a race puts it or a wrong one right" {
  set_time_limit(120s)
  tab = open_page()
  keep_unheard(tab, 95)
  (text, shown) = each(("\{", "95 mg"), ("0", "95 mg 0.00 m"), ("-5", "95 mg -0.05 m"))
  Stored.distance.write(tab, text, id: "95")
  tab.reload()
  expect_shelf(tab, [shown])
  click_all(tab, ["Race", "Start", "Finish"])
  expect_shelf(tab, ["95 mg 7.17 m"])
}

const refused = "This browser wouldn’t store a kept design’s distance."

test "a distance that the browser won't store isn't shown, and one that it has stored stays" {
  set_time_limit(120s)
  tab = open_page()
  click_all(tab, ["Dart", "Keep", "Ash", "Keep", "Maple", "Keep", "Race", "Start", "Finish"])
  tab.set_storage_full(true)
  click_all(tab, ["Start", "Finish"])
  expect race_status(tab) == "Maple wins, at 7.17 m."
  race_to_the_end(tab, ["Ash", "Dart"])
  expect race_status(tab) == "Ash wins, at 5.47 m. {refused}"
  expect_shelf(tab, ["95 mg 7.17 m", "100 mg 5.47 m", "240 mg"])

  tab.set_storage_full(false)
  click_all(tab, ["Start", "Finish"])
  expect race_status(tab) == "Ash wins, at 5.47 m."
  expect_shelf(tab, ["95 mg 7.17 m", "100 mg 5.47 m", "240 mg 0.56 m"])
}

test "a wrong distance that the browser won't replace isn't shown either" {
  set_time_limit(120s)
  tab = open_page()
  keep_unheard(tab, 95)
  Stored.distance.write(tab, "5", id: "95")
  tab.reload()
  tab.set_storage_full(true)
  click_all(tab, ["Race", "Start", "Finish"])
  expect race_status(tab)
    == "Maple wins, at 7.17 m. This browser wouldn’t store it as the champion. {refused}"
  expect_shelf(tab, ["95 mg"])
}

test "with room for a design and not for its distance, Keep keeps it and says so" {
  set_time_limit(180s)
  tab = open_page()
  click_all(tab, ["Race", "Start", "Finish"])

  // Chromium gives a site 5 MiB of characters. Each step frees fewer than a distance takes.
  for room in 500..1000 by 30 {
    tab.store(:local, "filler", "x".repeat(5 * 1024 * 1024 - room))
    tab.click("Keep")
    if tab.is_visible("Kept") { break }
  }

  expect_shelf(tab, ["95 mg"])
  expect notice(tab) == "This browser wouldn’t store that design’s distance."
  if each(false, true) {
    tab.type("Nut", "120")
    expect notice(tab) == ""
    tab.type("Nut", "95")
  }

  tab.store(:local, "filler", none)
  click_all(tab, ["Start", "Finish"])
  expect_shelf(tab, ["95 mg 7.17 m"])
  expect notice(tab) == ""
}

const twelve = [10, 30, 50, 70, 83, 95, 110, 120, 150, 180, 210, 250]

// Each can be brought wholly into view, inside its own button and clear of all else that's there.
fn expect_distances_clear(tab: BrowserTab, width: F64) {
  for (row, button) in [(".shelf ul", ".choose"), (".picker", "button:has(.distance)")] {
    distances = tab.bounding_boxes(css("{row} .distance"))
    others = tab.bounding_boxes(css("{row} :is(canvas, .weight, .remove)"))
    expect distances.size == 12 and not tab.overflows_horizontally(css("{row} {button}"))
    for i, frame in tab.bounding_boxes(css("{row} {button}")) {
      expect encloses(frame, distances[i]) and not others.any(other => other.overlaps(distances[i]))
    }

    // A row that's too long for the screen slides.
    tab.scroll_by(css(row), -2000.0, 0.0)
    expect tab.bounding_boxes(css("{row} .distance"))[0].x >= 0.0
    tab.scroll_by(css(row), 2000.0, 0.0)
    (frame, last) = (tab.bounding_box(css(row)), tab.bounding_boxes(css("{row} .distance"))[11])
    expect encloses(frame, last) and last.x + last.width <= width
  }

  expect not tab.overflows_horizontally(css("html, .notebook"))
}

fn encloses(outer: BoundingBox, inner: BoundingBox) -> Bool {
  outer.x <= inner.x
    and outer.y <= inner.y
    and inner.x + inner.width <= outer.x + outer.width
    and inner.y + inner.height <= outer.y + outer.height
}

test "twelve designs race four at a time, and all their distances can be read" {
  set_time_limit(240s)
  tab = open_page()
  tab.resize(1366, 800)
  keep_nuts(tab, twelve)
  tab.click("Race")
  for first in [0, 4, 8] {
    pick_only(tab, [])
    for i in first..first + 4 { tab.click("Race kept design {12 - i}, {twelve[i]} mg") }
    click_all(tab, ["Start", "Finish"])
  }

  meters = [
    "3.87", "4.34", "4.84", "5.64", "5.94", "6.62", "7.17", "7.43", "5.13", "4.94", "4.84", "4.74",
  ]
  expect_shelf(tab, List.filled_by(12, i => "{twelve[11 - i]} mg {meters[i]} m"))
  expect tab.name_of(css(".champion")) == "Race the champion, 83 mg, 7.43 m"
  expect_distances_clear(tab, 1366.0)
  tab.resize(390, 844)
  expect_distances_clear(tab, 390.0)
}

test "the widest distances can be read too, with a mouse or a finger" {
  set_time_limit(180s)
  (width, has_touch_screen) = each((1366, false), (1366, true), (390, true), (360, true))
  tab = crowded_page(:meadow, (width, 800), has_touch_screen)
  expect_distances_clear(tab, F64(width))
}
