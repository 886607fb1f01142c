// The patch that the beam lights on a mirror, and how far that stays from its rim and its hole.
import extra/space
import ./frame { Vector }
import ./leg { Leg }
import ./path { Hit }

// Returns half the mirror's diameter, less the footprint's greatest distance from its axis.
pub fn margin(arriving: Leg, hit: Hit) -> F64 {
  (middle, a, b) = ellipse(arriving, hit)
  hit.mirror.diameter / 2.0 - reach(middle, a, b)
}

// Returns the footprint's least distance from the mirror's axis, less half the hole's diameter.
pub fn hole_margin(arriving: Leg, hit: Hit) -> F64 {
  (middle, a, b) = ellipse(arriving, hit)
  approach(middle, a, b) - hit.mirror.hole_diameter / 2.0
}

// Returns middle, a and b, where the footprint's edge is middle + a * cos(t) + b * sin(t) from the
// mirror's axis.
fn ellipse(arriving: Leg, hit: Hit) -> (Vector, Vector, Vector) {
  (a, b) = arriving.section_at(arriving.length)
  middle = frame.across(hit.contact.point - hit.mirror.center, hit.mirror.facing)
  (middle, landed(a, hit), landed(b, hit))
}

// Slides an offset along the beam to the plane that's tangent at the hit, and returns how that
// looks along the mirror's axis.
fn landed(offset: Vector, hit: Hit) -> Vector {
  forward = hit.arriving.frame.forward
  normal = hit.contact.normal
  frame.across(offset - forward * (offset.dot(normal) / forward.dot(normal)), hit.mirror.facing)
}

// Returns the greatest length of middle + a * cos(t) + b * sin(t).
fn reach(middle: Vector, a: Vector, b: Vector) -> F64 { peak(middle, a, b, 1.0) }

// Returns the least length of a point on that ellipse or inside it.
fn approach(middle: Vector, a: Vector, b: Vector) -> F64 {
  // If the ellipse is as thin as a line, these areas are all rounding, so its length counts too.
  covers_axis = middle.cross(a).length().hypot(middle.cross(b).length()) < a.cross(b).length()
    and middle.length() < a.length().hypot(b.length())
  if covers_axis { 0.0 } else { -peak(middle, a, b, -1.0) }
}

// Returns the greatest of `sign` times the length, around the ellipse.
fn peak(middle: Vector, a: Vector, b: Vector, sign: F64) -> F64 {
  turn = space.direction((2.0 * a.dot(b)).atan2(a.dot(a) - b.dot(b)) / 2.0)
  major = outward(a * turn.x + b * turn.y, middle) * sign
  minor = outward(b * turn.x - a * turn.y, middle) * sign

  // On the quarter between those two half axes, there's a single peak. Each pass halves the arc
  // that holds it.
  var angle = 45.0.to_radians(), step = angle, greatest = -F64.infinity()
  for _ in 0..50 {
    heading = space.direction(angle)
    point = middle + major * heading.x + minor * heading.y
    greatest = max(greatest, sign * point.length())
    step /= 2.0
    angle += step.copysign(sign * point.dot(minor * heading.x - major * heading.y))
  }

  greatest
}

fn outward(half_axis: Vector, middle: Vector) -> Vector {
  half_axis * 1.0.copysign(half_axis.dot(middle))
}
