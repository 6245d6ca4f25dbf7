// The best first row of any finished race, which all tabs share.
import json { Json }
import storage
import ./design { Design }
import ./saving { area, champion_prefix }

pub data Champion { design: Design, centimeters: Int }
pub Champion is Json { is_saved = true }

pub type Verdict = crowned | no_better | not_stored

pub var reigning = farthest(read_stored())

live other_tabs = storage.watch(champion_prefix, on.outside_change: refresh())

fn read_stored() -> List<Champion> { saving.read_all<Champion>(champion_prefix) }

fn farthest(champions: [Champion]) -> Champion? {
  claim (result is none) == champions.is_empty()
  claim if result is some(best) {
    champions.has(best) and every other in champions { other.centimeters <= best.centimeters }
  }

  champions.max_by(it => it.centimeters)
}

fn refresh() { @reigning = farthest(read_stored()) }

pub fn challenge(winner: Champion) -> Verdict {
  verdict = store_if_farther(winner, read_stored())
  refresh()
  verdict
}

fn store_if_farther(winner: Champion, stored: [Champion]) -> Verdict {
  spec is_farther = every other in stored { other.centimeters < winner.centimeters }
  claim (result == :no_better) == not is_farther
  claim before store(champion) { champion == winner and is_farther }
  claim if result == :crowned { store(winner) returned true }

  // No champion is lost until a farther one is safely stored.
  claim before forget(beaten) {
    beaten.centimeters < winner.centimeters and store(winner) returned true
  }

  if stored.any(other => other.centimeters >= winner.centimeters) { return :no_better }
  if not store(winner) { return :not_stored }
  for beaten in stored { forget(beaten) }
  :crowned
}

fn store(champion: Champion) -> Bool { Storage.set(area, champion.key(), json.encode(champion)) }

// If the browser refuses, this one is left behind the farther one, where it does no harm.
fn forget(champion: Champion) { _ = Storage.set(area, champion.key(), none) }

fn Champion.key(self) -> Text { "{champion_prefix}{@centimeters}" }
