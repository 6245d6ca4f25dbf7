// The buttons below the scene.
import icons { Icon }
import ./outdoors { Pace }
import ./picker { Picker }
import ./pictures/runners { Tag }
import ./racing
import ./standings { Standing }
import ./toss { Handful }
import ./wording { meters_text }

const handfuls: [Handful; 3] = [1, 6, 12]

pub view Controls() {
  <div class="controls">
    <p>"Press and hold beneath the seeds to fan them back up."</p>
    <div class="row">
      <button class="primary toss" on.click={outdoors.toss()}>"Toss seeds"</button>
      <div class="segmented" role="group" aria-label="Seeds in a toss">
        for count in handfuls {
          <button
            aria-label={count.with_noun("seed", "seeds")}
            aria-pressed={outdoors.handful == count}
            on.click={outdoors.set_handful(count)}
          >
            "{count}"
          </button>
        }
      </div>
    </div>
    <button class="ghost" on.click={outdoors.gust()}><Icon name={icons.wind}/>"Gust"</button>
    <Speeds/>
    <button id="to-meadow" class="ghost" on.click={go_to_meadow()}>
      <Icon name={icons.flag}/>"Race"
    </button>
  </div>
}

pub view RaceControls() {
  <div class="controls">
    <Picker/>
    <p role="status" class.refusal={racing.refusal is not none}>{race_status()}</p>
    <div class="row">
      <button class="primary toss" on.click={start_and_watch()}>"Start"</button>
      // Unlike a disabled button, this keeps the focus when the race ends.
      <button class="ghost" aria-disabled={not racing.is_running} on.click={racing.finish()}>
        <Icon name={icons.skip_forward}/>"Finish"
      </button>
    </div>
    <Speeds/>
    <button id="to-trees" class="ghost" on.click={go_to_trees()}>
      <Icon name={icons.trees}/>"Back to the trees"
    </button>
  </div>
}

fn race_status() -> Text {
  if racing.refusal is some(refusal) { return refusal.message }
  if racing.is_running { return "A breeze of 2 m/s carries twelve seeds of each." }
  rows = racing.results else return "Pick two to four designs to race."
  distance = meters_text(rows[0].finisher.figures.distance)
  outcome = if rows[1].place == 1 { "It’s a tie" } else { "{winner_of(rows)} wins" }
  status = "{outcome}, at {distance} m." + match racing.verdict {
    :crowned => " That’s a new champion!"
    :no_better => ""
    :not_stored => " This browser wouldn’t store it as the champion."
  }

  if not racing.was_distance_refused { return status }
  "{status} This browser wouldn’t store a kept design’s distance."
}

fn winner_of(rows: [Standing]) -> Text {
  winner = rows[0].finisher
  has_namesake = rows[1..].any(row => row.finisher.name == winner.name)
  if has_namesake { "{winner.name} ({Tag.all[winner.lane].letter})" } else { winner.name }
}

// On a phone, the meadow may have been scrolled out of sight.
pub fn start_and_watch() {
  racing.start()
  if racing.refusal is none { Window.scroll_into_view("course") }
}

// The button that was pressed goes with its scene, so the focus moves to the one that leads back.
fn go_to_meadow() {
  racing.enter()
  Window.focus("to-trees")
}

fn go_to_trees() {
  outdoors.go_to(:trees)
  Window.focus("to-meadow")
}

view Speeds() {
  live verb = if outdoors.is_paused { "Play" } else { "Pause" }

  <div class="row">
    <div class="segmented" role="group" aria-label="Speed">
      for pace in Pace.all {
        <button aria-pressed={outdoors.pace == pace} on.click={outdoors.set_pace(pace)}>
          {pace.label}
        </button>
      }
    </div>
    <button
      class="ghost icon"
      aria-label={@verb}
      data-tip={@verb}
      on.click={outdoors.toggle_pause()}
    >
      <Icon name={if outdoors.is_paused { icons.play } else { icons.pause }}/>
    </button>
  </div>
}
