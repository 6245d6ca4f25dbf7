// The list that shows which challenges have been met.
import icons { Icon }
import ./achieved
import ./challenges { Challenge }

pub view Trophies() {
  <ul class="trophies">
    for challenge in Challenge.all {
      is_met = achieved.all.has(challenge)
      <li class.met={is_met}>
        <Icon name={if is_met { icons.circle_check_big } else { icons.circle_dashed }}/>
        <div>
          <strong>{challenge.title}</strong>
          if is_met { <span class="sr-only">", met."</span> }
          <small>{challenge.goal}</small>
        </div>
      </li>
    }
  </ul>
}
