// The marks at the scene's edges, which point to the seeds that are out of view.
import vectors { vec2 }
import ./camera { Camera }
import ./flight { Flight }
import ./geometry { Flat }
import ./rotation { Fall }
import ./toss { Toss }

// `at` is the point of the edge that's nearest the seed, in pixels. Each part of `outward` is -1, 0
// or 1, so it's a diagonal at a corner.
pub data Arrowhead { at: Flat, outward: Flat, fall: Fall? }

// The latest toss is the last.
pub fn arrowheads_of(tosses: [Toss], camera: Camera) -> List<Arrowhead> {
  var arrowheads = List<Arrowhead>()
  for i, toss in tosses {
    for flight in toss.flights {
      if flight.has_landed and i < tosses.size - 1 { continue }
      arrowheads.push(arrowhead_for(flight, camera) else continue)
    }
  }

  arrowheads
}

fn arrowhead_for(flight: Flight, camera: Camera) -> Arrowhead? {
  seen = camera.project(flight.motion.position)
  across = if seen.x < 0.0 { -1.0 } else if seen.x > camera.size.x { 1.0 } else { 0.0 }
  down = if seen.y < 0.0 { -1.0 } else { 0.0 }
  if across == 0.0 and down == 0.0 { return none }
  at = seen.max(vec2(0.0, 0.0)).min(camera.size)
  Arrowhead { at, outward: vec2(across, down), fall: flight.fall() }
}
