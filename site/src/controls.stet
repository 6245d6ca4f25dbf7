// The buttons below the scene.
import icons { Icon }
import ./messages
import ./outdoors { Pace }
import ./picker { Picker }
import ./racing
import ./toss { Handful }

const handfuls: [Handful; 3] = [1, 6, 12]

pub view Controls() {
  <div class="controls">
    <p>"Press and hold beneath the seeds to fan them back up."</p>
    <div class="row">
      <button class="primary toss" on.click={outdoors.toss()}>"Toss seeds"</button>
      <div class="segmented" role="group" aria-label="Seeds in a toss">
        for count in handfuls {
          <button
            aria-label={count.with_noun("seed", "seeds")}
            aria-pressed={outdoors.handful == count}
            on.click={outdoors.set_handful(count)}
          >
            "{count}"
          </button>
        }
      </div>
    </div>
    <button class="ghost" on.click={outdoors.gust()}><Icon name={icons.wind}/>"Gust"</button>
    <Speeds/>
    <button id="to-meadow" class="ghost" on.click={go_to_meadow()}>
      <Icon name={icons.flag}/>"Race"
    </button>
  </div>
}

pub view RaceControls() {
  <div class="controls">
    <Picker/>
    <p role="status" class.refusal={messages.meadow_trouble is not none}>{messages.below_meadow}</p>
    <div class="row">
      <button class="primary toss" on.click={start_and_watch()}>"Start"</button>
      // Unlike a disabled button, this keeps the focus when the race ends.
      <button class="ghost" aria-disabled={not racing.is_running} on.click={racing.finish()}>
        <Icon name={icons.skip_forward}/>"Finish"
      </button>
    </div>
    <Speeds/>
    <button id="to-trees" class="ghost" on.click={go_to_trees()}>
      <Icon name={icons.trees}/>"Back to the trees"
    </button>
  </div>
}

// On a phone, the meadow may have been scrolled out of sight.
pub fn start_and_watch() {
  if racing.start() { Window.scroll_into_view("course") }
}

// The button that was pressed goes with its scene, so the focus moves to the one that leads back.
fn go_to_meadow() {
  racing.enter()
  Window.focus("to-trees")
}

fn go_to_trees() {
  outdoors.go_to(:trees)
  Window.focus("to-meadow")
}

view Speeds() {
  live verb = if outdoors.is_paused { "Play" } else { "Pause" }

  <div class="row">
    <div class="segmented" role="group" aria-label="Speed">
      for pace in Pace.all {
        <button aria-pressed={outdoors.pace == pace} on.click={outdoors.set_pace(pace)}>
          {pace.label}
        </button>
      }
    </div>
    <button
      class="ghost icon"
      aria-label={@verb}
      data-tip={@verb}
      on.click={outdoors.toggle_pause()}
    >
      <Icon name={if outdoors.is_paused { icons.play } else { icons.pause }}/>
    </button>
  </div>
}
