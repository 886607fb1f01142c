// How far the beam stays from a mirror's rim, and from its hole's. Each is measured in that rim's
// own plane. The footprint there is the cross-section at the hit, slid along the central ray.
import extra/space
import ./frame { Vector }
import ./leg { Leg }
import ./mirror { Circle }
import ./path { Hit }

// A beam has no footprint if it runs along those planes, or comes from behind them.
pub fn exists(hit: Hit) -> Bool {
  hit.arriving.frame.forward.dot(hit.mirror.facing) <= -mirror.least_cosine
}

// Returns half the mirror's diameter, less the footprint's greatest distance from its axis.
pub fn margin(arriving: Leg, hit: Hit) -> F64 {
  rim = hit.mirror.outer_rim()
  (middle, a, b) = ellipse(arriving, hit, rim)
  rim.radius - reach(middle, a, b)
}

// Returns the footprint's least distance from the mirror's axis, less half the hole's diameter.
pub fn hole_margin(arriving: Leg, hit: Hit) -> F64 {
  rim = hit.mirror.hole_rim()
  (middle, a, b) = ellipse(arriving, hit, rim)
  approach(middle, a, b) - rim.radius
}

// Returns middle, a and b, where the footprint's edge is middle + a * cos(t) + b * sin(t) from the
// mirror's axis, in the plane of this rim.
fn ellipse(arriving: Leg, hit: Hit, rim: Circle) -> (Vector, Vector, Vector) {
  (a, b) = arriving.section_at(arriving.length)
  facing = hit.mirror.facing
  to_hit = hit.contact.point - hit.mirror.center

  // The hit's height comes from the curvature, since a grazing beam would magnify the rounding in
  // its coordinates. So on a flat mirror, it's exactly 0.
  above_rim = hit.mirror.curvature * to_hit.length_squared() / 2.0 - rim.sag
  (slid(to_hit, above_rim, hit), slid(a, a.dot(facing), hit), slid(b, b.dot(facing), hit))
}

// Slides a point along the beam to a plane that it's `height` in front of, and returns how that
// looks along the mirror's axis.
fn slid(point: Vector, height: F64, hit: Hit) -> Vector {
  (forward, facing) = (hit.arriving.frame.forward, hit.mirror.facing)
  frame.across(point - forward * (height / forward.dot(facing)), facing)
}

// Returns the greatest length of middle + a * cos(t) + b * sin(t).
fn reach(middle: Vector, a: Vector, b: Vector) -> F64 { peak(middle, a, b, 1.0) }

// Returns the least length of a point on that ellipse or inside it.
fn approach(middle: Vector, a: Vector, b: Vector) -> F64 {
  // If the ellipse is as thin as a line, these areas are all rounding, so its length counts too.
  covers_axis = middle.cross(a).length().hypot(middle.cross(b).length()) < a.cross(b).length()
    and middle.length() < a.length().hypot(b.length())
  if covers_axis { 0.0 } else { -peak(middle, a, b, -1.0) }
}

// Returns the greatest of `sign` times the length, around the ellipse.
fn peak(middle: Vector, a: Vector, b: Vector, sign: F64) -> F64 {
  turn = space.direction((2.0 * a.dot(b)).atan2(a.dot(a) - b.dot(b)) / 2.0)
  major = outward(a * turn.x + b * turn.y, middle) * sign
  minor = outward(b * turn.x - a * turn.y, middle) * sign

  // On the quarter between those two half axes, there's a single peak. Each pass halves the arc
  // that holds it.
  var angle = 45.0.to_radians(), step = angle, greatest = -F64.infinity()
  for _ in 0..50 {
    heading = space.direction(angle)
    point = middle + major * heading.x + minor * heading.y
    greatest = max(greatest, sign * point.length())
    step /= 2.0
    angle += step.copysign(sign * point.dot(minor * heading.x - major * heading.y))
  }

  greatest
}

fn outward(half_axis: Vector, middle: Vector) -> Vector {
  half_axis * 1.0.copysign(half_axis.dot(middle))
}
