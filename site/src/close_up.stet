// A card that follows one seed of the latest toss, and shows what's being measured of it.
import browser
import ./flight { Flight }
import ./outdoors
import ./pictures/forces
import ./pictures/pen { fit, pen_for, wipe }
import ./pictures/seed { Sprites }
import ./pictures/specimen

pub view CloseUp() {
  if outdoors.sky.tosses.last() is some(toss) {
    flight = toss.featured()
    <aside class="close-up" aria-label="One seed, up close">
      <header>
        <span>
          if flight.has_landed { "As it landed" } else { "Air’s push on each strip" }
        </span>
        if flight.fall() is some(fall) { <strong class={fall.name}>{fall.label}</strong> }
      </header>
      <canvas aria-hidden="true" on.mount={await animate(element)}></canvas>
      <dl>
        for (name, reading) in readings(flight) key name {
          <div>
            <dt>{name}</dt>
            <dd>{reading}</dd>
          </div>
        }
      </dl>
    </aside>
  }
}

fn readings(flight: Flight) -> List<(Text, Text)> {
  rotation = flight.meter.reading()
  climb = flight.motion.velocity.y
  [
    ("Spin", "{flight.shown_spin().to_fixed(1)} turns/s"),
    ("Tumble", "{rotation.tumble.to_fixed(1)} turns/s"),
    ("Wing tilt", "{rotation.tilt_degrees()}°"),
    (if climb > 0.0 { "Rising" } else { "Sinking" }, "{climb.abs().to_fixed(1)} m/s"),
  ]
}

fn animate(canvas: HTMLCanvasElement) {
  pen = pen_for(canvas) else return
  var sprites = Sprites(), landed_toss_drawn: Int? = none
  loop {
    _ = await Window.next_frame()
    toss = outdoors.sky.tosses.last() else continue
    flight = toss.featured()
    if not flight.has_landed {
      pushes = flight.pushes(toss.body, outdoors.sky.wind)
      wipe(pen)
      forces.draw(pen, toss.body, sprites.of(toss.body), flight.motion, pushes)
    } else if fit(pen) or landed_toss_drawn != toss.number {
      wipe(pen)
      specimen.fill_canvas(pen, toss.body)
      landed_toss_drawn = toss.number
    }
  }
}
