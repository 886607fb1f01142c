import random
import vectors { vec3 }
import ./testing/generators { any_direction }

fn ellipse_of(parts: [i8; 6]) -> Ellipse {
  [center, first, second] =
    [0, 2, 4].map(at => vec3(F64(parts[at]), F64(parts[at + 1]), 0.0)) else panic("there are three")
  Ellipse { center, first, second }
}

test "no point is beyond the greatest distance, and one is at it" (parts: [i8; 6]) {
  oval = ellipse_of(parts)
  sampled = List
      .filled_by(3600, step => (F64(step) / 10.0).to_radians())
      .map(turn => (oval.center + oval.first * turn.cos() + oval.second * turn.sin()).length())
      .max()
    else panic("there are samples")
  expect -1e-9 <= oval.greatest_distance() - sampled <= 2e-4
}

test "no point is within the least distance, and one is at it" (parts: [i8; 6]) {
  oval = ellipse_of(parts)

  // The model finds the widest gap between the origin and a line that has the ellipse behind it.
  widest = List
      .filled_by(36_000, step => space.direction_from_degrees(F64(step) / 100.0))
      .map(
        way => way.dot(oval.center.xy()) - way.dot(oval.first.xy()).hypot(way.dot(oval.second.xy()))
      )
      .max()
    else panic("there are samples")
  expect -1e-9 <= oval.least_distance() - max(widest, 0.0) <= 0.04
}

test "an ellipse that's only a line covers no more than that line" (seed: u64) {
  var rng = random.new(seed)
  along = any_direction(edit rng)
  aside = along.cross(any_direction(edit rng)).normalize_or_zero()
  line = Ellipse { first: along * 3.0, second: along * -4.0 }
  expect Ellipse { ..line, center: along * 7.0 }.least_distance().is_near(2.0, 1e-9)
  expect Ellipse { ..line, center: along * 2.0 }.least_distance().is_near(0.0, 1e-9)
  expect Ellipse { ..line, center: along * 2.0 + aside * 1.5 }.least_distance().is_near(1.5, 1e-9)
}
