// How far the beam stays from a mirror's rim, and from its hole's. Each is measured in that rim's
// own plane. The footprint there is the cross-section at the hit, slid along the central ray.
import ./ellipse { Ellipse }
import ./frame { Vector }
import ./leg { Leg }
import ./mirror { Circle }
import ./path { Hit }

// A beam has no footprint if it runs along those planes, or comes from behind them.
pub fn exists(hit: Hit) -> Bool {
  hit.arriving.frame.forward.dot(hit.mirror.facing) <= -mirror.least_cosine
}

// Returns half the mirror's diameter, less the footprint's greatest distance from its axis.
pub fn margin(arriving: Leg, hit: Hit) -> F64 {
  rim = hit.mirror.outer_rim()
  rim.radius - in_plane_of(rim, arriving, hit).greatest_distance()
}

// Returns the footprint's least distance from the mirror's axis, less half the hole's diameter.
pub fn hole_margin(arriving: Leg, hit: Hit) -> F64 {
  rim = hit.mirror.hole_rim()
  in_plane_of(rim, arriving, hit).least_distance() - rim.radius
}

// Returns the footprint in a rim's plane, with that rim's center as the origin.
fn in_plane_of(rim: Circle, arriving: Leg, hit: Hit) -> Ellipse {
  section = arriving.section_at(arriving.length)
  facing = hit.mirror.facing
  to_hit = hit.contact.point - hit.mirror.center

  // The hit's height comes from the curvature, since a grazing beam would magnify the rounding in
  // its coordinates. So on a flat mirror, it's exactly 0.
  above_rim = hit.mirror.curvature * to_hit.length_squared() / 2.0 - rim.sag
  Ellipse {
    center: slid(to_hit, above_rim, hit),
    first: slid(section.first, section.first.dot(facing), hit),
    second: slid(section.second, section.second.dot(facing), hit),
  }
}

// Slides a point along the beam to a plane that it's `height` in front of, and returns how that
// looks along the mirror's axis.
fn slid(point: Vector, height: F64, hit: Hit) -> Vector {
  (forward, facing) = (hit.arriving.frame.forward, hit.mirror.facing)
  frame.across(point - forward * (height / forward.dot(facing)), facing)
}
