// Where a race appears on the meadow's canvas, in CSS pixels. Each entrant is drawn in a lane of
// its own, one above another, so that a place on the ruler is the same in all of them.
import vectors { vec2 }
import ./camera { Camera }
import ./course
import ./geometry { Flat }
import ./race { Lane }

pub const ruler_height = 30.0

// These leave room for the lanes' letters, a seed's tag and the names along the top.
const left_margin = 26.0
const right_margin = 14.0
const top_margin = 56.0

// These are in meters. The longest wing is drawn 0.27 long.
const wing_room = 0.3
const least_reach = 3.0
const widest_view = 12.0

// `line` is where the starting line is, and `scale` is in pixels a meter.
pub data Overlook { size: Flat, scale: F64, line: F64, lane_count: Int }

// It takes in the starting line, and every seed. It also takes in the height of the drop, unless
// the meadow is too low and wide for that. There it closes in as the seeds come down.
pub fn Overlook.new(size: Flat, lanes: [Lane]) -> Overlook {
  var left = 0.0, right = least_reach, top = if lanes.is_empty() { course.drop_height } else { 0.0 }
  for lane in lanes {
    for flight in lane.entrant.flights {
      at = flight.motion.position
      (left, right, top) = (min(left, at.x), max(right, at.x), max(top, at.y))
    }
  }

  (width, height) = (size.x - left_margin - right_margin, far_edge(size) - top_margin)
  across = width / (right - left + 2.0 * wing_room)
  up = height / (top + wing_room)
  closest = max(height / (course.drop_height + wing_room), width / widest_view)
  scale = max(min(min(across, up), closest), 1.0)
  Overlook {
    size,
    scale,
    line: left_margin + (wing_room - left) * scale,
    lane_count: max(lanes.size, 1),
  }
}

// The top of the farthest lane. style.css keeps the results above this.
pub fn far_edge(size: Flat) -> F64 { size.y - ruler_height - depth_of_lanes(size) }

fn depth_of_lanes(size: Flat) -> F64 { min(size.y * 0.3, 150.0) }

pub fn Overlook.lane_height(self) -> F64 { depth_of_lanes(@size) / F64(@lane_count) }

// However far a seed glides toward the viewer or away, it lands in its own lane.
pub fn Overlook.camera(self, lane: Int) -> Camera {
  Camera {
    size: @size,
    scale: @scale,
    origin: vec2(@line, far_edge(@size) + (F64(lane) + 0.5) * @lane_height()),
    depth_slant: min(0.4 * @lane_height() / @scale, camera.slant),
  }
}
