// The state of the meadow: what's picked, and the latest race.
import ./kept
import ./outdoors
import ./picking { Candidate, Picks, Source }
import ./presets { Preset }
import ./workbench

pub table Refusal | message: Str {
  too_many        | "A race takes four at most. Unpick one to pick another."
}

// This is none until the meadow is first seen.
var chosen: Picks? = none

// Why the last press did nothing.
pub var refusal: Refusal? = none

pub live candidates = [Candidate { source: :workbench, design: workbench.seed }]
  + Preset.all.map(preset => Candidate { source: :preset(preset), design: preset.design() })
  + kept.all.map(item => Candidate { source: :kept(item.id), design: item.design })

pub live picks = picking.present(@chosen else [], @candidates)

pub fn enter() {
  if @chosen is none { @chosen = picking.first_picks(workbench.seed) }
  @refusal = none
  outdoors.go_to(:meadow)
}

pub fn toggle(source: Source) {
  next = picking.toggled(@picks, source)
  @refusal = if next is none { :too_many } else { none }
  if next is not none { @chosen = next }
}
