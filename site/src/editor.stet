// The sheet on which the wing is edited, by the pointer or the keyboard.
import browser
import vectors { vec2 }
import ./design { Design, Handle, Spot }
import ./pictures/easel { keep_drawn }
import ./pictures/pen { Pen, size_of }
import ./pictures/specimen
import ./sheet
import ./workbench

pub table Tool | label: Str | hint: Str {
  shape        | "Shape"    | "Drag the dots to trim or stretch the wing."
  nibble       | "Nibble"   | "Press or drag to bite. Whatever you cut loose drops off."
  mend         | "Mend"     | "Press a hole to fill it in again."
}

// A handle keeps its distance from the pointer, so that it doesn't jump when it's grabbed.
data Grip { handle: Handle, right: Int, up: Int }

// One pointer edits at a time.
data Stroke { pointer: Int, grip: Grip? }

pub var tool = Tool.shape
var stroke: Stroke? = none
var cursor = Spot { x: 250, y: -40 }

pub fn pick_up(chosen: Tool) {
  let_go()
  @tool = chosen
}

pub fn load(other: Design) {
  let_go()
  workbench.load(other)
}

pub fn undo() {
  let_go()
  workbench.step_back()
}

pub fn redo() {
  let_go()
  workbench.step_forward()
}

pub view Editor() {
  live balance = workbench.body.balance

  <div
    id="sheet"
    class.punching={@tool != :shape}
    on.pointerdown={begin_stroke(event)}
    on.pointermove={continue_stroke(event)}
    on.pointerup={end_stroke(event)}
    on.pointercancel={end_stroke(event)}
  >
    <canvas
      role="img"
      aria-label="Your seed"
      on.mount={await keep_drawn(element, draw, looks: () => workbench.seed)}
    ></canvas>
    <span class="ruler">"1 cm"</span>
    <Pin at={@balance.nearest_spot()}><span class="balance-mark"></span></Pin>
    if @tool == :shape { <Handles/> } else { <Punch/> }
  </div>
}

view Handles() {
  for i, handle in sheet.handles key i {
    <Pin at={workbench.seed.place_of(handle)}>
      <button
        class="plain handle"
        class.held={@stroke?.grip?.handle == handle}
        aria-label={name_of(handle)}
        on.keydown={nudge(handle, event)}
        on.keyup={workbench.settle()}
        on.blur={workbench.settle()}
      ></button>
    </Pin>
  }
}

// The ring that shows where a hole would be made or mended. The keyboard can move and press it.
view Punch() {
  // A hole may be out of sight, on a part of the wing that has been trimmed or has dropped off.
  if @tool == :mend {
    for i, hole in workbench.seed.holes key i {
      <Pin at={hole} is_hole_sized={true}><span class="scar"></span></Pin>
    }
  }
  <Pin at={@cursor} is_hole_sized={true}>
    <button
      class="plain punch"
      aria-label="{@tool.label} here"
      on.keydown={
        @cursor = sheet.nudged(@cursor, event.key) else return
        event.prevent_default()
      }
      on.click={
        use_tool(@cursor)
        workbench.settle()
      }
    ></button>
  </Pin>
}

// Centers its children on a spot of the sheet.
view Pin(at: Spot, is_hole_sized: Bool = false, children: view()) {
  live percent = sheet.share_of(at) * 100.0

  <span
    class="pin"
    class.hole-sized={is_hole_sized}
    style.left="{@percent.x}%"
    style.top="{@percent.y}%"
  >
    children()
  </span>
}

fn name_of(handle: Handle) -> Text {
  match handle {
    :front(rib) => "Front edge {rib + 1}"
    :back(rib) => "Back edge {rib + 1}"
    :tip => "Wing tip"
  }
}

fn draw(pen: Pen) { specimen.draw(pen, workbench.body, size_of(pen).x) }

fn spot_of(event: PointerEvent) -> Spot {
  sheet.spot_at(vec2(event.x / event.width, event.y / event.height))
}

fn begin_stroke(event: PointerEvent) {
  if event.button != 0 or (@stroke is some(stroke) and stroke.pointer != event.id) { return }
  @cursor = spot_of(event)
  @stroke = Stroke { pointer: event.id, grip: grip_at(@cursor) }
  use_tool(@cursor)
}

fn grip_at(spot: Spot) -> Grip? {
  handle = try sheet.handle_near(workbench.seed, spot)
  place = workbench.seed.place_of(handle)
  Grip { handle, right: place.x - spot.x, up: place.y - spot.y }
}

fn continue_stroke(event: PointerEvent) {
  if @stroke is some(stroke) {
    if stroke.pointer != event.id { return }
    use_tool(spot_of(event))
  }

  @cursor = spot_of(event)
}

// Uses the tool all the way from the cursor to `to`.
fn use_tool(to: Spot) {
  match @tool {
    :shape => {
      grip = @stroke?.grip else return
      workbench.drag(grip.handle, sheet.moved(to, grip.right, grip.up))
    }
    :nibble => workbench.nibble(sheet.spots_between(@cursor, to))
    :mend => workbench.mend(sheet.spots_between(@cursor, to))
  }
}

fn end_stroke(event: PointerEvent) {
  if @stroke?.pointer == event.id { let_go() }
}

fn let_go() {
  @stroke = none
  workbench.settle()
}

// A button that's released in another window is never reported.
task let_go_on_leaving {
  loop {
    await Window.wait_for(["blur"])
    let_go()
  }
}

fn nudge(handle: Handle, event: KeyEvent) {
  to = sheet.nudged(workbench.seed.place_of(handle), event.key) else return
  event.prevent_default()
  workbench.drag(handle, to)
}
