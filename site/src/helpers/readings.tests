// What the page says in words and figures.
import test_tabs { BrowserTab, css }
import ../flight { Flight }

pub fn figures(tab: BrowserTab) -> List<Text> { tab.texts(css(".figures dd")) }

pub fn chosen_preset(tab: BrowserTab) -> List<Text> {
  tab.texts(css(".presets [aria-pressed=true]"))
}

// The whirls, flutters, dives and longest flight in a row of the notes. The first row is 1.
pub fn noted(tab: BrowserTab, row: Int) -> List<Text> {
  tab.texts(css(".notes tbody tr:nth-child({row}) > :not(:first-child)"))
}

pub fn noted_seconds(tab: BrowserTab) -> F64 {
  noted(tab, 1)[3].cut(' ').0.to_float() else panic("the time isn't a number")
}

pub fn toss_count(tab: BrowserTab) -> Int { tab.count(css(".recall")) }

// The spin, the tumble, the tilt and the speed.
fn close_up_numbers(tab: BrowserTab) -> List<F64> {
  tab.texts(css(".close-up dd")).filter_map(text => text.replace("°", "").cut(' ').0.to_float())
}

pub fn expect_readings_of(flight: Flight, tab: BrowserTab) {
  rotation = flight.meter.reading()
  expect close_up_numbers(tab) == [
    rotation.spin.abs().round_to(1),
    rotation.tumble.round_to(1),
    (rotation.tilt.asin() * 57.296).round(),
    -flight.motion.velocity.y.round_to(1),
  ]
}

// The nuts' weights, as the shelf shows them.
pub fn shelved(tab: BrowserTab) -> List<Int> {
  tab.texts(css(".shelf li")).map(text => {
    text.strip_suffix(" mg")?.to_int() else panic("{text} isn't a weight")
  })
}

pub fn notice(tab: BrowserTab) -> Text { tab.texts(css(".shelf [role=status]")).join("") }

pub fn picked(tab: BrowserTab) -> List<Text> { tab.texts(css(".picker [aria-pressed=true]")) }

pub fn race_status(tab: BrowserTab) -> Text { tab.texts(css(".controls [role=status]")).join("") }

// Each row of a race's results, as its cells' texts. The lane's letter is left out.
pub fn result_rows(tab: BrowserTab) -> List<Text> {
  List.filled_by(tab.count(css(".results .entrant")), i => {
    cells = ":is(td:not(:has(.entrant)), .entrant > :last-child)"
    tab.texts(css(".results tbody tr:nth-child({i + 1}) {cells}")).join(" | ")
  })
}

pub fn result_distances(tab: BrowserTab) -> List<Text> {
  tab.texts(css(".results td:nth-child(3) strong"))
}

// The row of a maple with a nut of 150 mg, after its place and its name.
pub const heavy_maple = "150 mg | 5.64 m 0.54 to 6.42 m | 3.0 s | 90% | 8% | 2%"
