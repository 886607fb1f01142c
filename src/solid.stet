// The things that a beam has to clear, and how far a point is from each. They're all convex, apart
// from a mirror with a hole.
import vectors { vec2 }
import extra/space
import extra/space/shapes
import ./frame { Vector }
import ./mirror { Mirror }

pub type Obstacle = box(space.Bounds<F64>) | rod(Rod)

// Everything within half the diameter of a segment, so its ends are round.
pub data Rod { from: Vector, to: Vector, diameter: F64 }

// A mirror's face, filled in to its rim's plane, less its hole. It's a disk if the mirror is flat.
data Cap {
  center: Vector,
  axis: Vector,    // From the center toward the rim's plane.
  curvature: F64,  // Never negative.
  radius: F64,
  depth: F64,
  hole_radius: F64,
  hole_depth: F64,  // The hole's wall runs from this height up to `depth`.
}

// The cylinder that a hole is drilled along, taken as endless.
pub data Bore { center: Vector, axis: Vector, radius: F64 }

pub fn Bore.from_axis(self, point: Vector) -> F64 { frame.across(point - @center, @axis).length() }

type Shape = obstacle(Obstacle) | cap(Cap)

pub type Solid {
  shape: Shape,
  // About its largest coordinate, which says how much rounding to expect.
  pub readonly extent: F64,
  pub readonly bore: Bore? = none,
}

pub fn Solid.of_obstacle(obstacle: Obstacle) -> Solid {
  bounds = obstacle.bounds()
  extent = max(bounds.low.max_abs_component(), bounds.high.max_abs_component())
  Solid { shape: :obstacle(obstacle), extent }
}

pub fn Solid.of_mirror(mirror: Mirror) -> Solid {
  (radius, hole_radius) = (mirror.diameter / 2.0, mirror.hole_diameter / 2.0)
  curvature = mirror.curvature.abs()
  cap = Cap {
    center: mirror.center,
    axis: mirror.facing * 1.0.copysign(mirror.curvature),
    curvature,
    radius,
    depth: depth_at(radius, curvature),
    hole_radius,
    hole_depth: depth_at(hole_radius, curvature),
  }

  bore = Bore { center: cap.center, axis: cap.axis, radius: hole_radius }
  Solid {
    shape: :cap(cap),
    extent: mirror.center.max_abs_component() + radius,
    bore: if mirror.has_hole() { bore } else { none },
  }
}

// This is the sag, with more care near a hemisphere. There, one rounding of the sine would take
// 1e-8 of the radius off it.
fn depth_at(radius: F64, curvature: F64) -> F64 {
  sine = if curvature * radius >= 1.0 - F64.epsilon() { 1.0 } else { curvature * radius }
  sine * radius / (1.0 + ((1.0 - sine) * (1.0 + sine)).sqrt())
}

pub fn Obstacle.bounds(self) -> space.Bounds<F64> {
  match self {
    :box(bounds) => bounds
    :rod(rod) => space.Bounds.from_points([rod.from, rod.to]).expand(rod.diameter / 2.0)
  }
}

// Returns 0 for a point that's inside.
pub fn Solid.distance_to(self, point: Vector) -> F64 {
  match @shape {
    :obstacle(:box(bounds)) => (point - bounds.closest_point(point)).length()
    :obstacle(:rod(rod)) => rod.distance_to(point)
    :cap(cap) => cap.distance_to(point)
  }
}

fn Rod.distance_to(self, point: Vector) -> F64 {
  on_axis = shapes.closest_point_on_segment(point, @from, @to)
  max((point - on_axis).length() - @diameter / 2.0, 0.0)
}

fn Cap.distance_to(self, point: Vector) -> F64 {
  offset = point - @center
  height = offset.dot(@axis)
  from_axis = frame.across(offset, @axis).length()

  // This is the point from the sphere's center, in radii. In line with the hole, or inside the cone
  // from there through the hole's rim, the hole's wall is nearest.
  scaled = vec2(@curvature * from_axis, 1.0 - @curvature * height)
  is_in_cone = from_axis * (1.0 - @curvature * @hole_depth) < scaled.y * @hole_radius
  if @hole_radius > 0.0 and (from_axis < @hole_radius or is_in_cone) {
    past_wall = height - min(max(height, @hole_depth), @depth)
    return vec2(from_axis - @hole_radius, past_wall).length()
  }

  if height >= @depth {
    return vec2(max(from_axis - @radius, 0.0), height - @depth).length()
  }

  // Outside the cone through the outer rim, that rim is nearest.
  if from_axis * (1.0 - @curvature * @depth) > scaled.y * @radius {
    return vec2(from_axis - @radius, height - @depth).length()
  }

  // The distance from the sphere, in a form that stays accurate as the mirror flattens.
  max((@curvature * offset.length_squared() - 2.0 * height) / (1.0 + scaled.length()), 0.0)
}
