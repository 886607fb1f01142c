// The things that a beam has to clear, and how far a point is from each. They're all convex, apart
// from a mirror with a hole.
import vectors { vec2 }
import extra/space
import extra/space/shapes
import ./frame { Vector }
import ./mirror { Mirror }

pub type Obstacle = box(space.Bounds<F64>) | rod(Rod)

// Everything within half the diameter of a segment, so its ends are round.
pub data Rod { from: Vector, to: Vector, diameter: F64 }

// A mirror's face, filled in to its rim's plane, less its hole. It's a disk if the mirror is flat.
// The other fields save working them out for every point of the search.
data Cap {
  mirror: Mirror,
  side: F64,        // It's -1 for a convex mirror, which is a concave one turned over, or else 1.
  depth: F64,       // The height of the rim's plane, on that side of the center.
  hole_depth: F64,  // The hole's wall runs from this height up to `depth`.
}

type Shape = obstacle(Obstacle) | whole(Cap) | drilled(Cap)

pub type Solid {
  shape: Shape,
  // About its largest coordinate, which says how much rounding to expect.
  pub readonly extent: F64,
}

pub fn Solid.of_obstacle(obstacle: Obstacle) -> Solid {
  bounds = obstacle.bounds()
  extent = max(bounds.low.max_abs_component(), bounds.high.max_abs_component())
  Solid { shape: :obstacle(obstacle), extent }
}

pub fn Solid.of_mirror(mirror: Mirror) -> Solid {
  radius = mirror.outer_rim().radius
  cap = Cap {
    mirror,
    side: 1.0.copysign(mirror.curvature),
    depth: mirror.depth(radius),
    hole_depth: mirror.depth(mirror.hole_rim().radius),
  }

  Solid {
    shape: if mirror.has_hole() { :drilled(cap) } else { :whole(cap) },
    extent: mirror.center.max_abs_component() + radius,
  }
}

// Returns the mirror, if this is one that has a hole.
pub fn Solid.drilled(self) -> read Mirror? {
  if @shape is :drilled(cap) { cap.mirror } else { none }
}

pub fn Obstacle.bounds(self) -> space.Bounds<F64> {
  match self {
    :box(bounds) => bounds
    :rod(rod) => space.Bounds.from_points([rod.from, rod.to]).expand(rod.diameter / 2.0)
  }
}

// Returns 0 for a point that's inside.
pub fn Solid.distance_to(self, point: Vector) -> F64 {
  match @shape {
    :obstacle(:box(bounds)) => (point - bounds.closest_point(point)).length()
    :obstacle(:rod(rod)) => rod.distance_to(point)
    :whole(cap) | :drilled(cap) => cap.distance_to(point)
  }
}

fn Rod.distance_to(self, point: Vector) -> F64 {
  on_axis = shapes.closest_point_on_segment(point, @from, @to)
  max((point - on_axis).length() - @diameter / 2.0, 0.0)
}

fn Cap.distance_to(self, point: Vector) -> F64 {
  (radius, hole_radius) = (@mirror.outer_rim().radius, @mirror.hole_rim().radius)
  offset = point - @mirror.center
  from_axis = @mirror.off_center(point)
  height = offset.dot(@mirror.facing) * @side
  curvature = @mirror.curvature.abs()

  // This is the point from the sphere's center, in radii. In line with the hole, or inside the cone
  // from there through the hole's rim, the hole's wall is nearest.
  scaled = vec2(curvature * from_axis, 1.0 - curvature * height)
  is_in_cone = from_axis * (1.0 - curvature * @hole_depth) < scaled.y * hole_radius
  if hole_radius > 0.0 and (from_axis < hole_radius or is_in_cone) {
    past_wall = height - min(max(height, @hole_depth), @depth)
    return vec2(from_axis - hole_radius, past_wall).length()
  }

  if height >= @depth {
    return vec2(max(from_axis - radius, 0.0), height - @depth).length()
  }

  // Outside the cone through the outer rim, that rim is nearest.
  if from_axis * (1.0 - curvature * @depth) > scaled.y * radius {
    return vec2(from_axis - radius, height - @depth).length()
  }

  // The distance from the sphere, in a form that stays accurate as the mirror flattens.
  max((curvature * offset.length_squared() - 2.0 * height) / (1.0 + scaled.length()), 0.0)
}
