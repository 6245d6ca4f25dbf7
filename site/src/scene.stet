// The view of the trees, and the loop that keeps it moving.
import browser
import ./camera { Camera }
import ./geometry { Rect }
import ./outdoors
import ./pictures/flights
import ./pictures/landscape
import ./pictures/pen { Pen, fit, pen_for, size_of, wipe }
import ./pictures/seed { Sprites }
import ./pictures/tools
import ./gesture
import ./hand
import ./workbench

// A hidden tab gets no frames, so a longer gap than this counts as this many milliseconds.
pub const longest_frame = 100.0

// All that can change the picture while time stands still.
live looks = (
  workbench.seed,
  outdoors.handful,
  outdoors.sky.thrown,
  gesture.is_over_hand,
  gesture.carried,
  gesture.fan,
)

pub view Scene() {
  <div class="scene">
    <canvas aria-hidden="true" on.mount={await keep_landscape_drawn(element)}></canvas>
    <canvas
      id="air"
      role="img"
      aria-label="The air between two maples"
      class.grabbing={gesture.is_over_hand or gesture.carried is not none}
      on.pointerdown={gesture.press(event)}
      on.pointermove={gesture.move(event)}
      on.pointerup={gesture.release(event)}
      on.pointercancel={gesture.interrupt(event)}
      on.mount={await animate(element)}
    ></canvas>
  </div>
}

fn keep_landscape_drawn(canvas: HTMLCanvasElement) {
  pen = pen_for(canvas) else return
  loop {
    if fit(pen) { landscape.draw(pen) }
    _ = await Window.next_frame()
  }
}

fn animate(canvas: HTMLCanvasElement) {
  pen = pen_for(canvas) else return
  var sprites = Sprites(), drawn = @looks
  var last_frame = await Window.next_frame()
  loop {
    now = await Window.next_frame()
    seconds = min(now - last_frame, longest_frame) / 1000.0
    last_frame = now
    gesture.pass_time(seconds)
    is_moving = outdoors.pass_time(seconds, gesture.fan)
    if fit(pen) or is_moving or drawn != @looks { draw(pen, edit sprites, now) }
    drawn = @looks
  }
}

fn draw(pen: Pen, edit sprites: Sprites, time: F64) {
  wipe(pen)
  camera = Camera(size_of(pen))
  caption = tools.draw_hand_ring(pen, camera, gesture.is_over_hand)
  draw_handful(pen, camera, sprites.of(workbench.body))
  tosses = outdoors.sky.tosses
  crowd = outdoors.sky.airborne_count()
  for toss in tosses {
    for flight in toss.flights { flights.draw_ribbon(pen, camera, flight, crowd) }
  }

  for toss in tosses {
    flights.draw_seeds(pen, camera, toss.body, toss.flights, sprites.of(toss.body))
  }

  if tosses.last() is some(latest) {
    flights.draw_labels(pen, camera, latest, [caption] + room_of_close_up(pen))
  }

  tools.draw_wind(pen, camera, outdoors.sky.wind)
  if gesture.fan is some(fan) { tools.draw_fan(pen, camera, fan, time) }
  flights.draw_arrowheads(pen, camera, tosses)
}

fn draw_handful(pen: Pen, camera: Camera, sprite: HTMLCanvasElement) {
  at = gesture.carried?.at else hand.home
  tools.draw_handful(pen, camera, at, outdoors.handful, workbench.body, sprite)
}

// On a wide screen, the close-up lies over a corner of the scene.
fn room_of_close_up(pen: Pen) -> List<Rect> {
  card = document.query_selector(".close-up")?.get_bounding_client_rect() else return []
  air = pen.canvas.get_bounding_client_rect()
  (left, top) = (card.left - air.left, card.top - air.top)
  [Rect { left, top, right: left + card.width, bottom: top + card.height }]
}
