import ./design { Design, Rib, Tip }
import ./presets { Preset }
import ./race { Race }
import ./helpers/races { race_of }

const screens = [vec2(929.0, 620.0), vec2(360.0, 340.0), vec2(740.0, 260.0), vec2(844.0, 200.0)]

fn expect_all_in_view_throughout(take race: Race) {
  while not race.is_still() {
    for size in screens {
      overlook = Overlook(size, race.lanes)
      wing = 0.27 * overlook.scale
      for i, lane in race.lanes {
        camera = overlook.camera(i)
        for flight in lane.entrant.flights {
          at = camera.project(flight.motion.position)
          expect wing <= at.x <= size.x - wing and 56.0 + wing <= at.y <= size.y - 30.0
          if flight.has_landed {
            expect (at.y - camera.origin.y).abs() < overlook.lane_height() / 2.0
          }
        }
      }
    }

    for _ in 0..18 { race.tick() }
  }
}

test "all 48 seeds are in view throughout, on a phone too, and each lands in its lane" {
  expect_all_in_view_throughout(race_of(Preset.all[..4].map(preset => preset.design())))
}

test "so are the seeds of any design" (seed: Design) {
  set_time_limit(120s)
  expect_all_in_view_throughout(race_of([seed, Preset.lace.design(), Preset.dart.design()]))
}

test "the view widens as the seeds travel, and no more than it has to" {
  var race = race_of([Preset.maple.design(), Preset.dart.design()])
  first = Overlook(screens[1], race.lanes)
  while not race.is_still() { race.tick() }
  last = Overlook(screens[1], race.lanes)
  spots = race.lanes[0].entrant.flights.map(flight => flight.motion.position)
  expect spots.any(spot => first.camera(0).project(spot).x > 360.0)
  expect spots.any(spot => 320.0 < last.camera(0).project(spot).x < 360.0)
}

test "on a meadow of any shape, a long race ends across at least half of its width" {
  var race = race_of([each(Preset.maple, Preset.ash).design(), Preset.dart.design()])
  while not race.is_still() { race.tick() }
  farthest = race.lanes[0].entrant.flights.map(flight => flight.motion.position.x).max() else 0.0
  for width in 300..=3000 by 50 {
    for height in max(180, width / 8)..=1400 by 20 {
      size = vec2(F64(width), F64(height))
      expect (size, farthest * Overlook(size, race.lanes).scale >= size.x / 2.0) == (size, true)
    }
  }
}
