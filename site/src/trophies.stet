// Which challenges have been met in this browser, and the list that shows them.
import icons { Icon }
import storage
import widgets/toasts
import ./challenges { Challenge }
import ./outdoors
import ./racing
import ./saving { area, challenge_prefix }

var backed_up = read_backups()
live other_tabs = storage.watch(challenge_prefix, on.outside_change: refresh())

live met = Challenge.all.filter(it => saving.challenges.value.has(it) or @backed_up.has(it))

live met_now = Challenge.all.filter(it => it.is_met_by(outdoors.sky.tosses, racing.results else []))

pub live count = @met.size

task award {
  restart on @met_now

  for challenge in @met_now {
    if @met.has(challenge) { continue }
    saving.challenges.change(it => it.push(challenge))
    toasts.show("Challenge met: {challenge.title}", kind: :success)
  }
}

// One that the browser refuses is still in `saving.challenges`, and is tried again when the page
// next opens.
task back_up {
  restart on saving.challenges.value

  for challenge in saving.challenges.value {
    if not @backed_up.has(challenge) {
      _ = Storage.set(area, challenge_prefix + challenge.name, "met")
    }
  }

  refresh()
}

fn refresh() { @backed_up = read_backups() }

fn read_backups() -> List<Challenge> {
  Challenge.all.filter(
    challenge => Storage.get(area, challenge_prefix + challenge.name) is not none
  )
}

pub view Trophies() {
  <ul class="trophies">
    for challenge in Challenge.all {
      is_met = @met.has(challenge)
      <li class.met={is_met}>
        <Icon name={if is_met { icons.circle_check_big } else { icons.circle_dashed }}/>
        <div>
          <strong>{challenge.title}</strong>
          if is_met { <span class="sr-only">", met."</span> }
          <small>{challenge.goal}</small>
        </div>
      </li>
    }
  </ul>
}
