// The marks at the scene's edges, which point to the seeds that are out of view.
import vectors { vec2 }
import ./camera { Camera }
import ./flight { Flight }
import ./geometry { Flat }
import ./rotation { Fall }
import ./toss { Toss }

// `at` is the point of the edge that's nearest the seed, in pixels. Each part of `outward` is -1, 0
// or 1, so it's a diagonal at a corner.
pub data Arrowhead { at: Flat, outward: Flat, fall: Fall? }

// The latest toss is the last.
pub fn arrowheads_of(tosses: [Toss], camera: Camera) -> List<Arrowhead> {
  // No seed that's in the air, or of the latest toss, is out of view without one.
  claim every i, toss in tosses {
    every flight in toss.flights {
      if (not flight.has_landed or i == tosses.size - 1) and is_out_of_view(flight, camera) {
        any arrowhead in result { points_to(arrowhead, flight, camera) }
      }
    }
  }

  // And there are no others.
  claim every arrowhead in result {
    any i, toss in tosses {
      any flight in toss.flights {
        (not flight.has_landed or i == tosses.size - 1)
          and is_out_of_view(flight, camera)
          and points_to(arrowhead, flight, camera)
      }
    }
  }

  var arrowheads = List<Arrowhead>()
  for i, toss in tosses {
    for flight in toss.flights {
      if flight.has_landed and i < tosses.size - 1 { continue }
      arrowheads.push(arrowhead_for(flight, camera) else continue)
    }
  }

  arrowheads
}

pub spec fn is_out_of_view(flight: Flight, camera: Camera) -> Bool {
  seen = camera.project(flight.motion.position)
  seen.x < 0.0 or seen.x > camera.size.x or seen.y < 0.0
}

// It has the seed's label, and points through each edge that the seed is beyond.
spec fn points_to(arrowhead: Arrowhead, flight: Flight, camera: Camera) -> Bool {
  seen = camera.project(flight.motion.position)
  arrowhead.fall == flight.fall()
    and (arrowhead.outward.x < 0.0) == (seen.x < 0.0)
    and (arrowhead.outward.x > 0.0) == (seen.x > camera.size.x and not (seen.x < 0.0))
    and (arrowhead.outward.y < 0.0) == (seen.y < 0.0)
}

pub fn arrowhead_for(flight: Flight, camera: Camera) -> Arrowhead? {
  claim (result is not none) == is_out_of_view(flight, camera)
  claim if result is some(arrowhead) { points_to(arrowhead, flight, camera) }

  seen = camera.project(flight.motion.position)
  across = if seen.x < 0.0 { -1.0 } else if seen.x > camera.size.x { 1.0 } else { 0.0 }
  down = if seen.y < 0.0 { -1.0 } else { 0.0 }
  if across == 0.0 and down == 0.0 { return none }
  at = seen.max(vec2(0.0, 0.0)).min(camera.size)
  Arrowhead { at, outward: vec2(across, down), fall: flight.fall() }
}
