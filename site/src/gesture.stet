// What the pointer is doing in the scene. It carries the handful if it was pressed on that, and
// otherwise holds a fan.
import vectors { vec2 }
import ./camera { Camera }
import ./geometry { Flat }
import ./hand { Hand, is_in_reach }
import ./outdoors
import ./wind { Fan }

// Only the first pointer to go down is followed, until it's lifted.
var pointer: Int? = none

pub var carried: Hand? = none
pub var fan: Fan? = none
pub var is_over_hand = false

pub fn press(event: PointerEvent) {
  if event.button != 0 or (@pointer is not none and @pointer != event.id) { return }
  cancel()
  @pointer = event.id
  at = place_of(event)
  if is_in_reach(at) { @carried = Hand(at, event.time_stamp / 1000.0) } else { @fan = Fan { at } }
}

pub fn move(event: PointerEvent) {
  at = place_of(event)
  @is_over_hand = is_in_reach(at)
  if @pointer != event.id { return }
  if edit @fan is some(held) { held.move_to(at) }
  if edit @carried is some(held) { held.follow(at, event.time_stamp / 1000.0) }
}

pub fn release(event: PointerEvent) {
  if @pointer != event.id { return }
  move(event)
  if @carried is some(held) {
    if held.has_strayed { outdoors.toss(held.at, held.fling()) } else { outdoors.toss() }
  }

  cancel()
}

pub fn pass_time(seconds: F64) {
  if edit @fan is some(held) { held.straighten(seconds) }
}

pub fn interrupt(event: PointerEvent) {
  if @pointer == event.id { cancel() }
}

fn cancel() {
  @pointer = none
  @carried = none
  @fan = none
}

// A button that's released in another window is never reported.
task cancel_on_leaving {
  loop {
    await Window.wait_for(["blur"])
    cancel()
  }
}

// Nor is one that's released after the trees have gone.
task cancel_on_changing_scene {
  restart on outdoors.setting

  cancel()
  @is_over_hand = false
}

// A pointer that has left the scene counts as being at its edge.
fn place_of(event: PointerEvent) -> Flat {
  size = vec2(event.width, event.height)
  Camera(size).place_at(vec2(event.x, event.y).max(vec2(0.0, 0.0)).min(size))
}
