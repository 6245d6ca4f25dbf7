import vectors { vec2 }
import ./helpers/tosses { flicked }

const scenes = [vec2(320.0, 377.0), vec2(390.0, 460.0), vec2(844.0, 281.0), vec2(929.0, 727.0)]

// They're for "whirl", "flutter" and "dive".
const widths = [38.0, 44.0, 30.0]

fn distance_from(at: Flat, box: Rect) -> F64 {
  (at.max(vec2(box.left, box.top)).min(vec2(box.right, box.bottom)) - at).length()
}

test "anywhere in view, a seed has a place for its word, which is near it and not on it" {
  size = each(scenes)
  for across in 0..=100 {
    for down in 0..=100 {
      at = size * vec2(F64(across), F64(down)) / 100.0
      places = places_by(at, 58.0, size, [])
      expect not places.is_empty()
      for box in places {
        expect 12.0 <= distance_from(at, box) <= 18.0
        expect box.left >= 12.0 and box.right <= size.x - 12.0 and box.top >= 12.0
      }
    }
  }
}

test "a word goes beneath its seed, or else above it, or else to the side" {
  (size, card) = (vec2(390.0, 460.0), Rect { left: 300.0, top: 12.0, right: 378.0, bottom: 200.0 })
  (at, corner) = each(
    (vec2(100.0, 100.0), vec2(80.0, 112.5)),
    (vec2(6.0, 382.0), vec2(12.0, 394.5)),
    (vec2(389.0, 382.0), vec2(338.0, 394.5)),
    (vec2(116.0, 443.0), vec2(96.0, 414.5)),
    (vec2(295.0, 100.0), vec2(242.5, 92.0)),
  )

  box = places_by(at, 40.0, size, [card])[0]
  expect vec2(box.left, box.top) == corner
}

test "darts that are out of view have no word, and a dive beside a flutter has its own" {
  darts = flicked(vec2(-6.0, 0.0), 3000, from: vec2(-0.9, 2.7)).tosses[0].flights
  words = labels_of(darts, Camera(scenes[1]), widths, [])
  expect words.map(word => (word.at.x.round(), word.fall))
    == [(158.0, Fall.dive), (6.0, Fall.dive), (116.0, Fall.flutter), (90.0, Fall.dive)]
}

test "seeds that lie together share a word, if it's the same" {
  dart = flicked(vec2(-6.0, 0.0), 3000, from: vec2(-0.9, 2.7)).tosses[0].flights[2]
  expect labels_of([dart, dart, dart], Camera(scenes[1]), widths, []).size == 1
}

test "two words overlap if they share any room, and not if they only touch" {
  word = Rect { left: 100.0, top: 100.0, right: 140.0, bottom: 116.0 }
  (across, down, overlaps) =
    each((39.0, 15.0, true), (0.0, 0.0, true), (40.0, 0.0, false), (0.0, 16.0, false))
  side = each(1.0, -1.0)
  (left, top) = (100.0 + across * side, 100.0 + down * side)
  expect word.overlaps(Rect { left, top, right: left + 40.0, bottom: top + 16.0 }) == overlaps
}
