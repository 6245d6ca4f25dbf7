// The words that are written by a toss's seeds.
import ./arrowheads { arrowhead_for, is_out_of_view }
import ./camera { Camera }
import ./flight { Flight }
import ./geometry { Flat, Rect }
import ./rotation { Fall }

// These are in pixels. A word's baseline is `ascent` below the top of its box.
const word_height = 16.0
pub const ascent = 11.5
const gap_from_seed = 12.5
const arrowhead_room = 12.0

// `at` is where its seed appears, and `box` is the room that the word takes.
pub data Label { at: Flat, fall: Fall, box: Rect }

// `widths` is in the order of `Fall.all`, and `taken` is where the scene has other writing.
pub fn labels_of(
  flights: [Flight],
  camera: Camera,
  widths: [F64; 3],
  taken: [Rect],
) -> List<Label> {
  // Every word is whole inside the scene, and over no other.
  claim every label in result { is_clear(label.box, camera.size, taken) }
  claim every later in 0..result.size {
    every earlier in 0..later { not result[earlier].box.overlaps(result[later].box) }
  }

  // No seed is given another's word, or a word while it's out of view or its fall has no name.
  claim every label in result {
    any flight in flights {
      not is_out_of_view(flight, camera)
        and flight.fall() == label.fall
        and identical(label.at, camera.project(flight.motion.position))
    }
  }

  // Any other seed goes without only if it has no place, or another word is in the first.
  claim every flight in flights {
    at = camera.project(flight.motion.position)
    if flight.fall() is some(fall) and not is_out_of_view(flight, camera) {
      if places_by(at, widths[Int(fall)], camera.size, taken).first() is some(usual) {
        any label in result { identical(label.at, at) or label.box.overlaps(usual) }
      }
    }
  }

  var labels = List<Label>()
  for flight in flights {
    fall = flight.fall() else continue
    if arrowhead_for(flight, camera) is not none { continue }
    at = camera.project(flight.motion.position)
    places = places_by(at, widths[Int(fall)], camera.size, taken)
    usual = places.first() else continue

    // If the same word is in the way, it does for both seeds.
    if labels.any(label => label.fall == fall and label.box.overlaps(usual)) { continue }
    box = places.first_where(place => not labels.any(label => label.box.overlaps(place)))
    labels.push(Label { at, fall, box: box else continue })
  }

  labels
}

spec fn is_clear(box: Rect, size: Flat, taken: [Rect]) -> Bool {
  0.0 <= box.left
    and box.right <= size.x
    and 0.0 <= box.top
    and box.bottom <= size.y
    and every other in taken { not other.overlaps(box) }
}

// Where a word would be whole, with the best first: beneath its seed, above it, and to each side.
fn places_by(at: Flat, width: F64, size: Flat, taken: [Rect]) -> List<Rect> {
  claim every box in result { is_clear(box, size, taken) }

  (first, last) = (arrowhead_room, size.x - arrowhead_room - width)
  centered = max(min(at.x - width / 2.0, last), first)
  level = min(at.y - word_height / 2.0, size.y - word_height)
  corners = [
    (centered, at.y + gap_from_seed),
    (centered, at.y - gap_from_seed - word_height),
    (at.x + gap_from_seed, level),
    (at.x - gap_from_seed - width, level),
  ]

  boxes =
    corners.map(((left, top)) => Rect { left, top, right: left + width, bottom: top + word_height })
  boxes.filter(box => {
    first <= box.left <= last
      and box.right <= size.x
      and arrowhead_room <= box.top
      and box.bottom <= size.y
      and not taken.any(other => other.overlaps(box))
  })
}
