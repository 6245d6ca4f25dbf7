// The challenges that have been met in this browser, as they're saved and backed up.
import storage
import ./challenges { Challenge }
import ./saving { area, challenge_prefix }

var backed_up = read_backups()
live other_tabs = storage.watch(challenge_prefix, on.outside_change: refresh())

pub live all = Challenge.all.filter(it => saving.challenges.value.has(it) or @backed_up.has(it))

pub fn add(challenge: Challenge) { saving.challenges.change(it => it.push(challenge)) }

// One that the browser refuses is still in `saving.challenges`, and is tried again when the page
// next opens.
task back_up {
  restart on saving.challenges.value

  for challenge in saving.challenges.value {
    if not @backed_up.has(challenge) {
      _ = Storage.set(area, challenge_prefix + challenge.name, "met")
    }
  }

  refresh()
}

fn refresh() { @backed_up = read_backups() }

fn read_backups() -> List<Challenge> {
  Challenge.all.filter(
    challenge => Storage.get(area, challenge_prefix + challenge.name) is not none
  )
}
