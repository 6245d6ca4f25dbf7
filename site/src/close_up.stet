// A card that follows one seed of the latest toss, and shows what's being measured of it.
import browser
import ./flight { Flight }
import ./outdoors
import ./pictures/easel { keep_drawn }
import ./pictures/forces
import ./pictures/pen { Pen }
import ./pictures/specimen

// The scene moves the seed, and this picture only follows it.
live is_flying = outdoors.sky.tosses.last()?.featured().has_landed == false
live looks = (outdoors.sky.thrown, @is_flying)

pub view CloseUp() {
  if outdoors.sky.tosses.last() is some(toss) {
    flight = toss.featured()
    <aside class="close-up" aria-label="One seed, up close">
      <header>
        <span>
          if flight.has_landed { "As it landed" } else { "Air’s push on each strip" }
        </span>
        if flight.fall() is some(fall) { <strong class={fall.name}>{fall.label}</strong> }
      </header>
      <canvas
        aria-hidden="true"
        on.mount={await keep_drawn(element, draw, looks: () => @looks, pass_time: _ => @is_flying)}
      ></canvas>
      <dl>
        for (name, reading) in readings(flight) key name {
          <div>
            <dt>{name}</dt>
            <dd>{reading}</dd>
          </div>
        }
      </dl>
    </aside>
  }
}

fn readings(flight: Flight) -> List<(Text, Text)> {
  rotation = flight.meter.reading()
  climb = flight.motion.velocity.y
  [
    ("Spin", "{flight.shown_spin().to_fixed(1)} turns/s"),
    ("Tumble", "{rotation.tumble.to_fixed(1)} turns/s"),
    ("Wing tilt", "{rotation.tilt_degrees()}°"),
    (if climb > 0.0 { "Rising" } else { "Sinking" }, "{climb.abs().to_fixed(1)} m/s"),
  ]
}

fn draw(pen: Pen) {
  toss = outdoors.sky.tosses.last() else return
  flight = toss.featured()
  if flight.has_landed {
    specimen.fill_canvas(pen, toss.body)
  } else {
    forces.draw(pen, toss.body, flight.motion, flight.pushes(toss.body, outdoors.sky.wind))
  }
}
