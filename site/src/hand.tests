// Carries the hand steadily for half a second.
fn carried(velocity: Flat) -> Hand {
  var hand = Hand(home, 0.0)
  for i in 1..=50 {
    hand.follow(home + velocity * (F64(i) / 100.0), F64(i) / 100.0)
  }

  hand
}

test "a press that only wobbles is still a click" {
  expect not carried(vec2(0.02, 0.0)).has_strayed and carried(vec2(0.2, 0.0)).has_strayed
}

test "a flick throws the way that the hand was going, up to a limit" {
  expect (carried(vec2(-1.0, 0.5)).fling() - vec2(-3.0, 1.5)).length() < 0.01
  expect (carried(vec2(50.0, 0.0)).fling() - vec2(6.0, 0.0)).length() < 0.01
}

test "a hand that has come to rest just drops its seeds" {
  var hand = carried(vec2(2.0, 0.0))
  hand.follow(hand.at, 1.0)
  expect hand.fling().length() < 0.01
}

test "the hand stays above the ground" { expect carried(vec2(0.0, -10.0)).at.y == 0.6 }
