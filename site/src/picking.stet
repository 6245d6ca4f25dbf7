// Which designs are picked for the next race.
import ./design { Design, are_alike }
import ./presets { Preset }
import ./race { Entry }

pub const max_picks = 4

// A pick is a place that a design is copied from at the start, and not the design itself.
pub type Source = workbench | preset(Preset) | kept(id: Text) | champion

pub data Candidate { source: Source, design: Design }

pub type Picks = List<Source> where it.size <= max_picks

pub fn first_picks(held: Design) -> Picks {
  rival = if are_alike(held, Preset.maple.design()) { Preset.ash } else { Preset.maple }
  [:workbench, :preset(rival)]
}

// Leaves out the picks whose designs have gone.
pub fn present(picks: Picks, candidates: [Candidate]) -> Picks {
  picks.filter(pick => candidates.any(candidate => candidate.source == pick))
}

// This is none if there's no room for another.
pub fn toggled(picks: Picks, source: Source) -> Picks? {
  if picks.has(source) { return picks.filter(pick => pick != source) }
  if picks.size == max_picks { none } else { picks + [source] }
}

pub fn entries_of(picks: Picks, candidates: [Candidate]) -> List<Entry> {
  picked = picks.filter_map(pick => candidates.first_where(candidate => candidate.source == pick))
  picked.map(candidate => Entry { name: candidate.name(), design: candidate.design })
}

// A preset's design goes by its own name, wherever it was picked from.
fn Candidate.name(self) -> Str {
  preset = Preset.all.first_where(preset => are_alike(preset.design(), @design))
  preset?.label else @source.label()
}

pub fn Source.label(self) -> Str {
  match self {
    :workbench => "Workbench"
    :preset(preset) => preset.label
    :kept(_) => "Kept"
    :champion => "Champion"
  }
}
