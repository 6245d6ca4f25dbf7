// The view of the trees, and the loop that keeps it moving.
import browser
import ./camera { Camera }
import ./outdoors
import ./pictures/flights
import ./pictures/landscape
import ./pictures/pen { Pen, fit, size_of, wipe }
import ./pictures/seed

// A hidden tab gets no frames, so a longer gap than this counts as this many milliseconds.
const longest_frame = 100.0

// Each toss's picture of its wing, by the toss's number.
type Sprites = Map<Int, HTMLCanvasElement>

pub view Scene() {
  <div class="scene">
    <canvas aria-hidden="true" on.mount={await keep_landscape_drawn(element)}></canvas>
    <canvas
      id="air"
      role="img"
      aria-label="The air between two maples"
      on.mount={await animate(element)}
    ></canvas>
  </div>
}

fn keep_landscape_drawn(canvas: HTMLCanvasElement) {
  pen = canvas.get_context("2d") else return
  loop {
    if fit(pen) { landscape.draw(pen) }
    _ = await Window.next_frame()
  }
}

fn animate(canvas: HTMLCanvasElement) {
  pen = canvas.get_context("2d") else return
  var sprites: Sprites = Map()
  var last_frame = await Window.next_frame()
  loop {
    now = await Window.next_frame()
    outdoors.pass_time(min(now - last_frame, longest_frame) / 1000.0)
    last_frame = now
    refresh(edit sprites)
    draw(pen, sprites)
  }
}

fn refresh(edit sprites: Sprites) {
  sprites.retain((number, _) => outdoors.sky.tosses.any(toss => toss.number == number))
  for toss in outdoors.sky.tosses {
    if not sprites.has(toss.number) { sprites[toss.number] = seed.sprite_of(toss.body) }
  }
}

fn draw(pen: Pen, sprites: Sprites) {
  wipe(pen)
  camera = Camera(size_of(pen))
  tosses = outdoors.sky.tosses
  for toss in tosses {
    for flight in toss.flights { flights.draw_ribbon(pen, camera, flight) }
  }

  for toss in tosses { flights.draw_seeds(pen, camera, toss, sprites[toss.number]) }
  if tosses.last() is some(latest) { flights.draw_labels(pen, camera, latest) }
}
