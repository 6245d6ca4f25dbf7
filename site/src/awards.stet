// Awards each challenge when a toss or a race first meets it.
import widgets/toasts
import ./achieved
import ./challenges { Challenge }
import ./outdoors
import ./racing

pub helper judge() {
  live met_now =
    Challenge.all.filter(it => it.is_met_by(outdoors.sky.tosses, racing.results else []))

  task award {
    restart on @met_now

    for challenge in @met_now {
      if achieved.all.has(challenge) { continue }
      achieved.add(challenge)
      toasts.show("Challenge met: {challenge.title}", kind: :success)
    }
  }
}
