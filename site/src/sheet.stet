// The sheet of paper that the design lies on, in the design's units.
import vectors { vec2 }
import ./design { Design, Handle, Spot }
import ./geometry { Flat }

pub const left = -80
pub const top = 160
pub const width = 700
pub const height = 380

pub const handles: [Handle; 9] = [
  :front(0), :front(1), :front(2), :front(3), :tip, :back(3), :back(2), :back(1), :back(0),
]

// This is enough to catch a press on the outline between two handles.
const grab_reach = 90

// A share goes from (0, 0) at the sheet's top left corner to (1, 1) at its bottom right.
pub fn share_of(spot: Spot) -> Flat {
  vec2(F64(spot.x - left) / F64(width), F64(top - spot.y) / F64(height))
}

// A share that's off the sheet gives the nearest spot on its edge.
pub fn spot_at(share: Flat) -> Spot {
  Spot {
    x: left + (share.x * F64(width)).round().to_int_clamped(0, width),
    y: top - (share.y * F64(height)).round().to_int_clamped(0, height),
  }
}

pub fn moved(spot: Spot, right: Int, up: Int) -> Spot {
  Spot { x: (spot.x + right).clamp(left, left + width), y: (spot.y + up).clamp(top - height, top) }
}

// Where an arrow key moves a spot to, or none for any other key.
pub fn nudged(spot: Spot, key: Str) -> Spot? {
  match key {
    "ArrowLeft" => moved(spot, -10, 0)
    "ArrowRight" => moved(spot, 10, 0)
    "ArrowUp" => moved(spot, 0, 10)
    "ArrowDown" => moved(spot, 0, -10)
    else => none
  }
}

// Spots about a millimeter apart on the way to `to`, so that a quick stroke leaves no gaps.
pub fn spots_between(from: Spot, to: Spot) -> List<Spot> {
  (right, up) = (to.x - from.x, to.y - from.y)
  count = max(right.abs(), up.abs()) / 8 + 1
  List.filled_by(count, i => moved(from, right * (i + 1) / count, up * (i + 1) / count))
}

pub fn handle_near(seed: Design, spot: Spot) -> Handle? {
  near = handles.filter(handle => seed.place_of(handle).is_within(grab_reach, spot))
  near.min_by(handle => seed.place_of(handle).squared_distance(spot))
}
