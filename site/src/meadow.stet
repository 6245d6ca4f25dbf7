// The view of the meadow.
import browser
import ./overlook { Overlook }
import ./pictures/easel { Frame, keep_drawn }
import ./pictures/landscape
import ./pictures/pen { Pen, size_of }
import ./pictures/runners { Tag }
import ./pictures/track
import ./racing
import ./thumbnail { Thumbnail }

// All that can change the picture while time stands still.
live looks = (racing.races_started, racing.is_running)

pub view Meadow() {
  <div class="scene meadow">
    <canvas aria-hidden="true" on.mount={await keep_drawn(element, draw_landscape)}></canvas>
    <canvas
      id="course"
      role="img"
      aria-label="A meadow, with a ruler in meters"
      on.mount={await keep_drawn(element, draw, looks: () => @looks, pass_time: pass_time)}
    ></canvas>
    <Legend key={racing.races_started}/>
  </div>
}

view Legend() {
  live entries = racing.latest?.entries() else []

  if not @entries.is_empty() {
    <ul class="legend" aria-label="In this race">
      for lane, entry in @entries key lane {
        <li>
          <LaneTag lane={lane}/>
          <Thumbnail seed={entry.design}/>
          <span>"{entry.name} " <small>"{entry.design.nut} mg"</small></span>
        </li>
      }
    </ul>
  }
}

pub view LaneTag(lane: Int) {
  <span class="tag" style.background-color={Tag.all[lane].color}>{Tag.all[lane].letter}</span>
}

fn pass_time(frame: Frame) -> Bool { racing.pass_time(frame.seconds) }

fn draw_landscape(pen: Pen) { landscape.draw_open(pen, overlook.far_edge(size_of(pen))) }

fn draw(pen: Pen) {
  race = racing.latest else return track.draw(pen, Overlook(size_of(pen), []))
  view = Overlook(size_of(pen), race.lanes)
  track.draw(pen, view)
  runners.draw(pen, view, race)
}
