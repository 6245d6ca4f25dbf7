import test_tabs { BrowserTab, css, wait }
import ./presets { Preset }
import ./helpers/readings { chosen_preset, noted, noted_seconds }
import ./helpers/steps { click_all, drag_on_sheet, open_page }
import ./helpers/tosses { landed }

with test_tabs

// The row for a toss of six, from flying it alone and away from the page.
fn worked_out(preset: Preset, number: Int) -> List<Text> {
  flights = landed(preset.design(), 6, number).flights
  names = flights.map(flight => flight.meter.reading().fall().name)
  ticks = flights.map(flight => flight.ticks).max() else 0
  counts = ["whirl", "flutter", "dive"].map(wanted => "{names.count(name => name == wanted)}")
  counts + ["{(F64(ticks) / 1080.0).to_fixed(1)} s"]
}

test "the notes count each toss's falls, with the newest first" {
  set_time_limit(120s)
  tab = open_page()
  expect tab.is_visible("Toss some seeds, and their falls will be noted here.")
  for preset in ["Maple", "Flake", "Dart"] {
    tab.click(preset)
    tab.click("Toss seeds")
  }

  // Time passes at a third of its speed.
  wait(2400ms)
  expect noted_seconds(tab) == 0.8
  tab.click("Real time")
  wait(5s)
  expect noted(tab, 1) == worked_out(:dart, 3)
  expect noted(tab, 2) == worked_out(:flake, 2)
  expect noted(tab, 3) == worked_out(:maple, 1)
}

test "a toss falls the same way whether or not the design is edited while it's in the air" {
  set_time_limit(120s)
  tab = open_page()
  tab.click("Toss seeds")
  wait(500ms)
  if each(false, true) {
    tab.type("Nut", "250")
    drag_on_sheet(tab, (44.0, -4.2), (25.0, 0.0))
    tab.click("Nibble")
    drag_on_sheet(tab, (10.0, 10.0), (10.0, -20.0))
  }

  tab.click("Real time")
  wait(5s)
  expect tab.texts(css(".recall small")) == ["95 mg"]
  expect noted(tab, 1) == worked_out(:maple, 1)
}

test "a toss's design can be brought back to the workbench" {
  tab = open_page()
  tab.click("Lace")
  tab.click("Toss seeds")
  tab.click("Dart")
  tab.click("Toss seeds")
  tab.click("Edit a copy of toss 1")
  expect chosen_preset(tab) == ["Lace"]
}

// README.md gives this as a first experiment.
test "the opening maples mostly whirl, and with a nut of 10 mg they mostly flutter" {
  set_time_limit(120s)
  tab = open_page(size: (1366, 800), has_opening_toss: true)
  wait(13s)
  expect noted(tab, 1) == ["5", "0", "1", "3.9 s"]
  tab.type("Nut", "10")
  tab.click("Toss seeds")
  wait(13s)
  expect noted(tab, 1) == ["1", "4", "1", "3.3 s"] and noted(tab, 2) == ["5", "0", "1", "3.9 s"]
}

// Each row's toss number, weight, counts and longest flight.
fn three_notes(tab: BrowserTab) -> List<Text> {
  [1, 2, 3].map(row => {
    (
      tab.texts(css(".notes tbody tr:nth-child({row}) .recall > :is(span, small)"))
        + noted(tab, row)
    ).join(" | ")
  })
}

test "sorting by Longest moves each row with its own weight and counts" {
  set_time_limit(120s)
  tab = open_page(size: (1366, 800))
  for preset in ["Maple", "Dart", "Flake"] { click_all(tab, [preset, "Toss seeds"]) }
  tab.click("Real time")
  wait(5s)
  maple = "1 | 95 mg | 5 | 0 | 1 | 3.9 s"
  dart = "2 | 240 mg | 2 | 0 | 4 | 1.6 s"
  flake = "3 | 15 mg | 0 | 6 | 0 | 2.9 s"
  expect three_notes(tab) == [flake, dart, maple]
  tab.click("Longest")
  expect three_notes(tab) == [dart, flake, maple]
}
