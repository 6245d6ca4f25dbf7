// The view of the meadow, and the loop that keeps it moving.
import browser
import ./overlook { Overlook }
import ./pictures/landscape
import ./pictures/pen { Pen, fit, size_of, wipe }
import ./pictures/track

pub view Meadow() {
  <div class="scene meadow">
    <canvas aria-hidden="true" on.mount={await keep_landscape_drawn(element)}></canvas>
    <canvas
      id="course"
      role="img"
      aria-label="A meadow, with a ruler in meters"
      on.mount={await animate(element)}
    ></canvas>
  </div>
}

fn keep_landscape_drawn(canvas: HTMLCanvasElement) {
  pen = canvas.get_context("2d") else return
  loop {
    if fit(pen) { landscape.draw_open(pen, overlook.far_edge(size_of(pen))) }
    _ = await Window.next_frame()
  }
}

fn animate(canvas: HTMLCanvasElement) {
  pen = canvas.get_context("2d") else return
  loop {
    if fit(pen) { draw(pen) }
    _ = await Window.next_frame()
  }
}

fn draw(pen: Pen) {
  wipe(pen)
  track.draw(pen, Overlook(size_of(pen), []))
}
