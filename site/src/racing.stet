// The state of the meadow: what's picked, and the latest race.
import ./champion { Champion, Verdict }
import ./kept
import ./outdoors
import ./picking { Candidate, Picks, Source }
import ./presets { Preset }
import ./race { Race }
import ./workbench

pub table Refusal | message: Str {
  too_many        | "A race takes four at most. Unpick one to pick another."
  too_few         | "A race needs two different designs. Pick another, or edit yours."
}

// This is none until the meadow is first seen.
var chosen: Picks? = none

// Why the last press did nothing.
pub var refusal: Refusal? = none

pub var latest: Race? = none
pub var races_started = 0
pub live results = @latest?.results()
pub live is_running = @latest is not none and @results is none

// The ribbons go on fading after a race has ended.
live is_moving = @latest?.is_still() == false

// Whether the last race to end made a new champion.
pub var verdict = Verdict.no_better

// Whether the browser wouldn't store one of that race's distances for a kept design.
pub var was_distance_refused = false

live candidates = [Candidate { source: :workbench, design: workbench.seed }]
  + Preset.all.map(preset => Candidate { source: :preset(preset), design: preset.design() })
  + kept.all.map(item => Candidate { source: :kept(item.id), design: item.design })
  + if champion.reigning is some(best) {
    [Candidate { source: :champion, design: best.design }]
  } else {
    []
  }

pub live picks = picking.present(@chosen else [], @candidates)

// The edit may have made the picks differ.
task follow_workbench {
  restart on workbench.seed

  if @refusal == :too_few { @refusal = none }
}

pub fn enter() {
  if @chosen is none { @chosen = picking.first_picks(workbench.seed) }
  @refusal = none
  outdoors.go_to(:meadow)
}

pub fn toggle(source: Source) {
  next = picking.toggled(@picks, source)
  @refusal = if next is none { :too_many } else { none }
  if next is not none { @chosen = next }
}

pub fn start() {
  @latest = Race(picking.entries_of(@picks, @candidates)) catch _ {
    @refusal = :too_few
    return
  }

  @races_started += 1
  @refusal = none
  outdoors.play()
}

// Returns false if nothing is moving.
pub fn pass_time(seconds: F64) -> Bool {
  if outdoors.is_paused or not @is_moving { return false }
  run(outdoors.take_ticks(seconds))
  true
}

pub fn finish() {
  while @is_moving { run(1080) }
}

fn run(ticks: Int) {
  was_running = @is_running
  if edit @latest is some(race) {
    for _ in 0..ticks { race.tick() }
  }

  if was_running and @results is some(results) {
    winner = results[0].finisher

    // An old refusal would hide the verdict.
    @refusal = none
    @verdict =
      champion.challenge(Champion { design: winner.design, centimeters: winner.figures.distance })

    // The champion has had the first call on any room that's left in storage.
    @was_distance_refused = not kept.write_distances(results)
  }
}
