// The words that are written beneath a toss's seeds.
import ./camera { Camera }
import ./flight { Flight }
import ./geometry { Flat }
import ./rotation { Fall }

// `at` is where its seed appears, in pixels.
pub data Label { at: Flat, fall: Fall }

// A label is left out if it would cover an earlier one.
pub fn labels_of(flights: [Flight], camera: Camera) -> List<Label> {
  // No seed is given another's word, or a word before its fall has been named.
  claim every label in result {
    any flight in flights {
      flight.fall() == label.fall and identical(label.at, camera.project(flight.motion.position))
    }
  }

  // A seed whose fall has been named goes without only if there's no room.
  claim every flight in flights {
    at = camera.project(flight.motion.position)
    flight.fall() is none or any label in result { identical(label.at, at) or label.crowds(at) }
  }

  var labels = List<Label>()
  for flight in flights {
    fall = flight.fall() else continue
    at = camera.project(flight.motion.position)
    if not labels.any(label => label.crowds(at)) { labels.push(Label { at, fall }) }
  }

  labels
}

fn Label.crowds(self, other: Flat) -> Bool {
  (@at.x - other.x).abs() < 42.0 and (@at.y - other.y).abs() < 14.0
}
