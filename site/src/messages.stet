// What the status lines on the shelf and below the meadow say, and when they stop saying it.
import ./champion { Verdict }
import ./pictures/runners { Tag }
import ./standings { Standing }
import ./wording { meters_text }
import ./workbench

// Why a press did nothing, or not all that it should.
pub table Trouble     | line: Line | goes_with: List<Change> {
  shelf_full          | :shelf     | [:shelf, :design]
  design_not_stored   | :shelf     | [:shelf, :design]
  distance_not_stored | :shelf     | [:shelf, :design, :distances]
  not_removed         | :shelf     | [:shelf]
  too_many_picks      | :meadow    | [:meadow]
  too_few_designs     | :meadow    | [:meadow, :design]
}

table message_of(trouble: Trouble) -> Str {
  :shelf_full          => "The shelf is full. Remove one to keep another."
  :design_not_stored   => "This browser wouldn’t store that design."
  :distance_not_stored => "This browser wouldn’t store that design’s distance."
  :not_removed         => "This browser wouldn’t remove that design."
  :too_many_picks      => "A race takes four at most. Unpick one to pick another."
  :too_few_designs     => "A race needs two different designs. Pick another, or edit yours."
}

type Line = shelf | meadow

// What can put a trouble out of date.
pub type Change =
  | design     // The workbench's design has changed.
  | shelf      // The shelf has been read again, as it is at each Keep and removal in any tab.
  | distances  // Its distances have been read again, as they are when a race ends in any tab.
  | meadow     // The meadow has been entered, a pick has changed, or a race has started or ended.

// Each line has one at most.
var troubles = List<Trouble>()

// This lasts until the next race starts or ends, and a trouble only covers it.
var race_news: Text = "Pick two to four designs to race."

live shelf_trouble = @troubles.first_where(it => it.line == :shelf)
pub live meadow_trouble = @troubles.first_where(it => it.line == :meadow)

pub live on_shelf = @shelf_trouble.map(message_of) else ""
pub live below_meadow = @meadow_trouble.map(message_of) else @race_news

pub fn report(trouble: Trouble) {
  @troubles = @troubles.filter(it => it.line != trouble.line) + [trouble]
}

pub fn clear_after(change: Change) { @troubles.retain(it => not it.goes_with.has(change)) }

task follow_workbench {
  restart on workbench.seed

  clear_after(:design)
}

pub fn announce_start() {
  clear_after(:meadow)
  @race_news = "A breeze of 2 m/s carries twelve seeds of each."
}

pub fn announce_end(rows: [Standing], verdict: Verdict, are_distances_stored: Bool) {
  clear_after(:meadow)
  outcome = if rows[1].place == 1 { "It’s a tie" } else { "{winner_of(rows)} wins" }
  @race_news = "{outcome}, at {meters_text(rows[0].finisher.figures.distance)} m." + match verdict {
    :crowned => " That’s a new champion!"
    :no_better => ""
    :not_stored => " This browser wouldn’t store it as the champion."
  }

  if not are_distances_stored {
    @race_news += " This browser wouldn’t store a kept design’s distance."
  }
}

fn winner_of(rows: [Standing]) -> Text {
  winner = rows[0].finisher
  has_namesake = rows[1..].any(row => row.finisher.name == winner.name)
  if has_namesake { "{winner.name} ({Tag.all[winner.lane].letter})" } else { winner.name }
}
