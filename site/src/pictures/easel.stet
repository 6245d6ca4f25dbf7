// Keeps a canvas drawn. Each one on the page has `on.mount={await keep_drawn(element, draw)}`.
import browser
import ./pen { Pen, fit, wipe }
import ./seed { forget_sprites }

// A hidden tab gets no frames, so a longer gap than this counts as this many milliseconds.
const longest_frame = 100.0

// `time` is in milliseconds, and `seconds` is how long it has been since the last frame.
pub data Frame { time: F64, seconds: F64 }

// Calls `draw` at once, and again when the canvas changes size or the browser's graphics restart.
// Each time, the canvas is blank and the pen draws in CSS pixels. For a picture that changes:
//
// - `looks` gives all that can change it while time stands still.
// - `pass_time` is called at each frame, and returns false if nothing is moving.
//
// One that `is_fixed` keeps its own pixels and its first picture, and so costs nothing at a frame.
pub fn keep_drawn<Looks: Equal + Copy + Owned>(
  canvas: HTMLCanvasElement,
  draw: later nonblocking fn(Pen),
  looks: fn() -> Looks = no_looks,
  pass_time: fn(Frame) -> Bool = stand_still,
  is_fixed: Bool = false,
) {
  pen = canvas.get_context("2d") else return

  // A restart wipes every canvas, the sprites too, and then gives each one back.
  canvas.on_contextrestored(_ => {
    forget_sprites()
    redraw(pen, draw, is_fixed)
  })

  redraw(pen, draw, is_fixed)
  if is_fixed { return }

  var drawn = looks(), last_time: F64? = none
  loop {
    time = await Window.next_frame()
    seconds = min(time - (last_time else time), longest_frame) / 1000.0
    last_time = time
    is_moving = pass_time(Frame { time, seconds })
    if fit(pen) or is_moving or drawn != looks() {
      redraw(pen, draw, is_fixed)
      drawn = looks()
    }
  }
}

fn redraw(pen: Pen, draw: fn(Pen), is_fixed: Bool) {
  if not is_fixed { wipe(pen) }
  draw(pen)
}

pub fn no_looks() -> Int { 0 }

pub fn stand_still(_: Frame) -> Bool { false }
