// Draws a race's seeds, with their ribbons and the tags that say whose they are.
import browser
import vectors { vec2 }
import ../geometry { Flat }
import ../overlook { Overlook }
import ../race { Race }
import ./flights
import ./pen { Pen, disc, line, path }

// There's one for each lane, in order. None has a ribbon's color.
pub table Tag | letter: Str | color: Literal {
  a           | "A"         | "#9be8a8"
  b           | "B"         | "#f4ecdf"
  c           | "C"         | "#b9a2ff"
  d           | "D"         | "#ff8a5c"
}

pub fn draw(pen: Pen, view: Overlook, race: Race) {
  crowd = race.airborne_count()
  for i, lane in race.lanes {
    draw_tag(pen, Tag.all[i], vec2(14.0, view.camera(i).origin.y), 9.0)
    for flight in lane.entrant.flights { flights.draw_ribbon(pen, view.camera(i), flight, crowd) }
  }

  for row in race.results() else [] {
    draw_flag(pen, view, row.finisher.lane, F64(row.finisher.figures.distance) / 100.0)
  }

  // The tags are drawn first, so that a crowd of them hides no seed. In the air a tag hangs below
  // its nut, since a wing mostly trails above.
  radius = (view.scale * 0.06).clamp(5.0, 7.0)
  for i, lane in race.lanes {
    for flight in lane.entrant.flights {
      at = view.camera(i).project(flight.motion.position)
      side = if flight.has_landed { -1.0 } else { 1.0 }
      draw_tag(pen, Tag.all[i], at + vec2(0.0, side * (radius + 3.0)), radius)
    }
  }

  for i, lane in race.lanes {
    flights.draw_seeds(pen, view.camera(i), lane.entrant.body, lane.entrant.flights)
  }
}

// It stands at an entrant's distance, and flies downwind.
fn draw_flag(pen: Pen, view: Overlook, lane: Int, meters: F64) {
  middle = view.camera(lane).origin + vec2(meters * view.scale, 0.0)
  half = min(view.lane_height() * 0.45, 20.0)
  top = middle - vec2(0.0, half)
  line(pen, [top, middle + vec2(0.0, half)], Tag.all[lane].color, 2.0)
  path(pen, [top, top + vec2(0.9, 0.3) * half, top + vec2(0.0, 0.6) * half])
  pen.fill_style = Tag.all[lane].color
  pen.fill()
}

fn draw_tag(pen: Pen, tag: Tag, at: Flat, radius: F64) {
  pen.fill_style = tag.color
  disc(pen, at, radius)
  pen.stroke_style = "#141a2b99"
  pen.line_width = 1
  pen.stroke()
  pen.font = "700 {(radius * 1.4).round()}px system-ui, sans-serif"
  pen.text_align = :center
  pen.fill_style = "#141a2b"
  pen.fill_text(tag.letter, at.x, at.y + radius * 0.5)
}
