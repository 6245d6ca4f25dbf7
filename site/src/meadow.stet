// The view of the meadow, and the loop that keeps it moving.
import browser
import ./overlook { Overlook }
import ./pictures/landscape
import ./pictures/pen { Pen, fit, pen_for, size_of, wipe }
import ./pictures/runners { Tag }
import ./pictures/seed { Sprites }
import ./pictures/track
import ./racing
import ./scene { longest_frame }
import ./thumbnail { Thumbnail }

// All that can change the picture while time stands still.
live looks = (racing.races_started, racing.is_running)

pub view Meadow() {
  <div class="scene meadow">
    <canvas aria-hidden="true" on.mount={await keep_landscape_drawn(element)}></canvas>
    <canvas
      id="course"
      role="img"
      aria-label="A meadow, with a ruler in meters"
      on.mount={await animate(element)}
    ></canvas>
    <Legend key={racing.races_started}/>
  </div>
}

view Legend() {
  live entries = racing.latest?.entries() else []

  if not @entries.is_empty() {
    <ul class="legend" aria-label="In this race">
      for lane, entry in @entries key lane {
        <li>
          <LaneTag lane={lane}/>
          <Thumbnail seed={entry.design}/>
          <span>"{entry.name} " <small>"{entry.design.nut} mg"</small></span>
        </li>
      }
    </ul>
  }
}

pub view LaneTag(lane: Int) {
  <span class="tag" style.background-color={Tag.all[lane].color}>{Tag.all[lane].letter}</span>
}

fn keep_landscape_drawn(canvas: HTMLCanvasElement) {
  pen = pen_for(canvas) else return
  loop {
    if fit(pen) { landscape.draw_open(pen, overlook.far_edge(size_of(pen))) }
    _ = await Window.next_frame()
  }
}

fn animate(canvas: HTMLCanvasElement) {
  pen = pen_for(canvas) else return
  var sprites = Sprites(), drawn = @looks
  var last_frame = await Window.next_frame()
  loop {
    now = await Window.next_frame()
    is_moving = racing.pass_time(min(now - last_frame, longest_frame) / 1000.0)
    last_frame = now
    if fit(pen) or is_moving or drawn != @looks { draw(pen, edit sprites) }
    drawn = @looks
  }
}

fn draw(pen: Pen, edit sprites: Sprites) {
  wipe(pen)
  race = racing.latest else return track.draw(pen, Overlook(size_of(pen), []))
  view = Overlook(size_of(pen), race.lanes)
  track.draw(pen, view)
  runners.draw(pen, view, race, edit sprites)
}
