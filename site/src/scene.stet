// The view of the trees.
import browser
import ./camera { Camera }
import ./geometry { Rect }
import ./outdoors
import ./pictures/easel { Frame, keep_drawn }
import ./pictures/flights
import ./pictures/landscape
import ./pictures/pen { Pen, size_of }
import ./pictures/tools
import ./gesture
import ./hand
import ./workbench

// All that can change the picture while time stands still.
live looks = (
  workbench.seed,
  outdoors.handful,
  outdoors.sky.thrown,
  gesture.is_over_hand,
  gesture.carried,
  gesture.fan,
)

// The fan waves by the screen's time, whatever the speed.
var fan_time = 0.0

pub view Scene() {
  <div class="scene">
    <canvas aria-hidden="true" on.mount={await keep_drawn(element, landscape.draw)}></canvas>
    <canvas
      id="air"
      role="img"
      aria-label="The air between two maples"
      class.grabbing={gesture.is_over_hand or gesture.carried is not none}
      on.pointerdown={gesture.press(event)}
      on.pointermove={gesture.move(event)}
      on.pointerup={gesture.release(event)}
      on.pointercancel={gesture.interrupt(event)}
      on.mount={await keep_drawn(element, draw, looks: () => @looks, pass_time: pass_time)}
    ></canvas>
  </div>
}

fn pass_time(frame: Frame) -> Bool {
  if gesture.fan is not none { @fan_time = frame.time }
  gesture.pass_time(frame.seconds)
  outdoors.pass_time(frame.seconds, gesture.fan)
}

fn draw(pen: Pen) {
  camera = Camera(size_of(pen))
  caption = tools.draw_hand_ring(pen, camera, gesture.is_over_hand)
  hand_at = gesture.carried?.at else hand.home
  tools.draw_handful(pen, camera, hand_at, outdoors.handful, workbench.body)
  tosses = outdoors.sky.tosses
  crowd = outdoors.sky.airborne_count()
  for toss in tosses {
    for flight in toss.flights { flights.draw_ribbon(pen, camera, flight, crowd) }
  }

  for toss in tosses { flights.draw_seeds(pen, camera, toss.body, toss.flights) }

  if tosses.last() is some(latest) {
    flights.draw_labels(pen, camera, latest, [caption] + room_of_close_up(pen))
  }

  tools.draw_wind(pen, camera, outdoors.sky.wind)
  if gesture.fan is some(fan) { tools.draw_fan(pen, camera, fan, @fan_time) }
  flights.draw_arrowheads(pen, camera, tosses)
}

// On a wide screen, the close-up lies over a corner of the scene.
fn room_of_close_up(pen: Pen) -> List<Rect> {
  card = document.query_selector(".close-up")?.get_bounding_client_rect() else return []
  air = pen.canvas.get_bounding_client_rect()
  (left, top) = (card.left - air.left, card.top - air.top)
  [Rect { left, top, right: left + card.width, bottom: top + card.height }]
}
