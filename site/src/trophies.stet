// Which challenges have been met in this browser, and the list that shows them.
import icons { Icon }
import storage
import widgets/toasts
import ./challenges { Challenge }
import ./outdoors
import ./racing

live saved = storage.slot("challenges", List<Challenge>())

live met_now = Challenge.all.filter(challenge => {
  outdoors.sky.tosses.any(toss => challenge.is_met_by(toss))
    or challenge.is_met_in_race(racing.results else [])
})

pub live count = Challenge.all.count(challenge => @saved.value.has(challenge))

task award {
  restart on @met_now

  for challenge in @met_now {
    if @saved.value.has(challenge) { continue }
    @saved.change(met => met.push(challenge))
    toasts.show("Challenge met: {challenge.title}", kind: :success)
  }
}

pub view Trophies() {
  <ul class="trophies">
    for challenge in Challenge.all {
      is_met = @saved.value.has(challenge)
      <li class.met={is_met}>
        <Icon name={if is_met { icons.circle_check_big } else { icons.circle_dashed }}/>
        <div>
          <strong>{challenge.title}</strong>
          if is_met { <span class="sr-only">", met."</span> }
          <small>{challenge.goal}</small>
        </div>
      </li>
    }
  </ul>
}
