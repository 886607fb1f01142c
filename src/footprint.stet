// The patch that the beam lights on a mirror, and how far inside the rim that stays.
import extra/space
import ./frame { Vector }
import ./leg { Leg }
import ./path { Hit }

// Returns half the mirror's diameter, less the footprint's greatest distance from its axis.
pub fn margin(arriving: Leg, hit: Hit) -> F64 {
  (a, b) = arriving.section_at(arriving.length)
  middle = frame.across(hit.contact.point - hit.mirror.center, hit.mirror.facing)
  hit.mirror.diameter / 2.0 - reach(middle, landed(a, hit), landed(b, hit))
}

// Slides an offset along the beam to the plane that's tangent at the hit, and returns how that
// looks along the mirror's axis.
fn landed(offset: Vector, hit: Hit) -> Vector {
  forward = hit.arriving.frame.forward
  normal = hit.contact.normal
  frame.across(offset - forward * (offset.dot(normal) / forward.dot(normal)), hit.mirror.facing)
}

// Returns the greatest length of middle + a * cos(t) + b * sin(t).
fn reach(middle: Vector, a: Vector, b: Vector) -> F64 {
  turn = space.direction((2.0 * a.dot(b)).atan2(a.dot(a) - b.dot(b)) / 2.0)
  major = outward(a * turn.x + b * turn.y, middle)
  minor = outward(b * turn.x - a * turn.y, middle)

  // On the quarter between those two half axes, the length has a single peak. Each pass halves the
  // arc that holds it.
  var angle = 45.0.to_radians(), step = angle, greatest = 0.0
  for _ in 0..50 {
    heading = space.direction(angle)
    point = middle + major * heading.x + minor * heading.y
    greatest = max(greatest, point.length())
    step /= 2.0
    angle += step.copysign(point.dot(minor * heading.x - major * heading.y))
  }

  greatest
}

fn outward(half_axis: Vector, middle: Vector) -> Vector {
  half_axis * 1.0.copysign(half_axis.dot(middle))
}
