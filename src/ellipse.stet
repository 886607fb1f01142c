// The shape of the beam's cross-section, and of its footprint on a mirror.
import vectors { Vec2, Vec3 }
import extra/space
import ./frame { Vector }

// The edge is center + first * cos(t) + second * sin(t). Those two radii needn't be perpendicular,
// and if they're parallel, the ellipse is only a line. A `turn` below is cos(t) and sin(t).
pub data Ellipse { center: Vector = Vec3.zero(), first: Vector, second: Vector }

// Returns the way from the center to a point of the edge.
pub fn Ellipse.radius_at(self, turn: Vec2<F64>) -> Vector { @first * turn.x + @second * turn.y }

fn Ellipse.point_at(self, turn: Vec2<F64>) -> Vector {
  @center + @first * turn.x + @second * turn.y
}

fn Ellipse.tangent_at(self, turn: Vec2<F64>) -> Vector { @second * turn.x - @first * turn.y }

// Returns how far the furthest point is from the origin.
pub fn Ellipse.greatest_distance(self) -> F64 { @peak(1.0) }

// Returns how far the nearest point is from the origin, which has to be in the ellipse's plane.
// That's 0 if the ellipse covers it.
pub fn Ellipse.least_distance(self) -> F64 {
  // If the ellipse is as thin as a line, these areas are all rounding, so its length counts too.
  off_center = @center.cross(@first).length().hypot(@center.cross(@second).length())
  covers_origin = off_center < @first.cross(@second).length()
    and @center.length() < @first.length().hypot(@second.length())
  if covers_origin { 0.0 } else { -@peak(-1.0) }
}

// Returns the greatest of `sign` times the distance from the origin, around the edge.
fn Ellipse.peak(self, sign: F64) -> F64 {
  to_major = space.direction(
    (2.0 * @first.dot(@second)).atan2(@first.dot(@first) - @second.dot(@second)) / 2.0
  )
  by_axes = Ellipse {
    center: @center,
    first: @outward(@radius_at(to_major)) * sign,
    second: @outward(@tangent_at(to_major)) * sign,
  }

  // On the quarter between those two half axes, there's a single peak. Each pass halves the arc
  // that holds it.
  var angle = 45.0.to_radians(), step = angle, greatest = -F64.infinity()
  for _ in 0..50 {
    turn = space.direction(angle)
    point = by_axes.point_at(turn)
    greatest = max(greatest, sign * point.length())
    step /= 2.0
    angle += step.copysign(sign * point.dot(by_axes.tangent_at(turn)))
  }

  greatest
}

// Returns a half axis or its opposite, whichever leads away from the origin.
fn Ellipse.outward(self, half_axis: Vector) -> Vector {
  half_axis * 1.0.copysign(half_axis.dot(@center))
}
