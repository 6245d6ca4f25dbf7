import ./design { Design }
import ./presets { Preset }

test "the twelve ways are true turns, at least 120° apart, and no two wings point alike" {
  ways = starts(Body(Preset.maple.design())).map(start => start.axes)
  expect ways.size == 12
  for i, one in ways {
    expect one.x.length().is_near(1.0, 1e-12) and one.y.length().is_near(1.0, 1e-12)
    expect one.x.dot(one.y).abs() < 1e-12 and (one.x.cross(one.y) - one.z).length() < 1e-12
    for other in ways[..i] {
      cosine = (one.x.dot(other.x) + one.y.dot(other.y) + one.z.dot(other.z) - 1.0) / 2.0
      expect cosine < -0.499 and one.x.dot(other.x) < 0.5
    }
  }
}

test "every design starts from rest at 3 m, facing and turning just as the maple does" (
  seed: Design,
) {
  (body, maple) = (Body(seed), Body(Preset.maple.design()))
  usual = starts(maple)
  for i, start in starts(body) {
    expect start.position == vec3(0.0, 3.0, 0.0) and start.velocity == vec3(0.0, 0.0, 0.0)
    expect start.axes == usual[i].axes
    expect (start.spin(body) - usual[i].spin(maple)).length() < 1e-6
    expect 0.0 < start.spin(body).length() / 6.283 < 1.5
  }
}
