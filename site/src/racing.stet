// The state of the meadow: what's picked, and the latest race.
import ./champion { Champion }
import ./kept
import ./messages
import ./outdoors
import ./picking { Candidate, Picks, Source }
import ./presets { Preset }
import ./race { Race }
import ./workbench

// This is none until the meadow is first seen.
var chosen: Picks? = none

pub var latest: Race? = none
pub var races_started = 0
pub live results = @latest?.results()
pub live is_running = @latest is not none and @results is none

// The ribbons go on fading after a race has ended.
live is_moving = @latest?.is_still() == false

live candidates = [Candidate { source: :workbench, design: workbench.seed }]
  + Preset.all.map(preset => Candidate { source: :preset(preset), design: preset.design() })
  + kept.all.map(item => Candidate { source: :kept(item.id), design: item.design })
  + if champion.reigning is some(best) {
    [Candidate { source: :champion, design: best.design }]
  } else {
    []
  }

pub live picks = picking.present(@chosen else [], @candidates)

pub fn enter() {
  if @chosen is none { @chosen = picking.first_picks(workbench.seed) }
  messages.clear_after(:meadow)
  outdoors.go_to(:meadow)
}

pub fn toggle(source: Source) {
  @chosen = picking.toggled(@picks, source) else return messages.report(:too_many_picks)
  messages.clear_after(:meadow)
}

// Returns false if it was refused.
pub fn start() -> Bool {
  @latest = Race(picking.entries_of(@picks, @candidates)) catch _ {
    messages.report(:too_few_designs)
    return false
  }

  @races_started += 1
  messages.announce_start()
  outdoors.play()
  true
}

// Returns false if nothing is moving.
pub fn pass_time(seconds: F64) -> Bool {
  if outdoors.is_paused or not @is_moving { return false }
  run(outdoors.take_ticks(seconds))
  true
}

pub fn finish() {
  while @is_moving { run(1080) }
}

fn run(ticks: Int) {
  was_running = @is_running
  if edit @latest is some(race) {
    for _ in 0..ticks { race.tick() }
  }

  if was_running and @results is some(results) {
    winner = results[0].finisher
    verdict =
      champion.challenge(Champion { design: winner.design, centimeters: winner.figures.distance })

    // The champion has had the first call on any room that's left in storage.
    are_distances_stored = kept.write_distances(results)
    messages.announce_end(results, verdict, are_distances_stored)
  }
}
