// The words that are written beneath a toss's seeds.
import ./arrowheads { is_out_of_view }
import ./camera { Camera }
import ./flight { Flight }
import ./geometry { Flat, Rect }
import ./rotation { Fall }

// These are in pixels. A word's baseline is `ascent` below the top of its box.
const word_height = 16.0
pub const ascent = 11.5

// `at` is where its seed appears, and `box` is the room that the word takes.
pub data Label { at: Flat, fall: Fall, box: Rect }

// A label is left out if it would cover an earlier one. `widths` is in the order of `Fall.all`.
pub fn labels_of(flights: [Flight], camera: Camera, widths: [F64; 3]) -> List<Label> {
  // Every word is whole inside the scene, and over no other.
  claim every label in result {
    box = label.box
    0.0 <= box.left
      and box.right <= camera.size.x
      and 0.0 <= box.top
      and box.bottom <= camera.size.y
  }

  claim every later in 0..result.size {
    every earlier in 0..later { not result[earlier].box.overlaps(result[later].box) }
  }

  // No seed is given another's word, or a word while it's out of view or its fall has no name.
  claim every label in result {
    any flight in flights {
      not is_out_of_view(flight, camera)
        and flight.fall() == label.fall
        and identical(label.at, camera.project(flight.motion.position))
    }
  }

  // A seed whose fall has been named goes without only if there's no room.
  claim every flight in flights {
    at = camera.project(flight.motion.position)
    flight.fall() is none or any label in result { identical(label.at, at) or label.crowds(at) }
  }

  var labels = List<Label>()
  for flight in flights {
    fall = flight.fall() else continue
    at = camera.project(flight.motion.position)
    (half, top) = (widths[Int(fall)] / 2.0, at.y + 12.5)
    box = Rect { left: at.x - half, top, right: at.x + half, bottom: top + word_height }
    if not labels.any(label => label.crowds(at)) { labels.push(Label { at, fall, box }) }
  }

  labels
}

fn Label.crowds(self, other: Flat) -> Bool {
  (@at.x - other.x).abs() < 42.0 and (@at.y - other.y).abs() < 14.0
}
