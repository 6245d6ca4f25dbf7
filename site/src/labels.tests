import vectors { vec2 }

test "a label crowds out only those that it would overlap" {
  label = Label {
    at: vec2(100.0, 100.0),
    fall: :whirl,
    box: Rect { left: 0.0, top: 0.0, right: 0.0, bottom: 0.0 },
  }

  side = each(1.0, -1.0)
  expect label.crowds(label.at + vec2(41.0, 13.0) * side)
  expect not label.crowds(label.at + vec2(42.0, 0.0) * side)
  expect not label.crowds(label.at + vec2(0.0, 14.0) * side)
}
