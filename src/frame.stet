// The three directions that travel with the central ray, and how a reflection changes them.
must not panic

part proofs/frame

import vectors { Vec3 }
import extra/space

pub type Vector = Vec3<F64>

// A unit vector. `is_small` follows from its length, and gives the proofs a range for each part.
pub type Direction = Vector where is_small(it) and (it.dot(it) - 1.0).abs() <= 1e-14

fn is_small(v: Vector) -> Bool {
  v.x.abs() <= 1.01 and v.y.abs() <= 1.01 and v.z.abs() <= 1.01
}

// Returns none for a vector that's zero or isn't finite.
pub fn direction_of(v: Vector) -> Direction? {
  // Dividing by the largest component first keeps the squares from overflowing or vanishing.
  scaled = v / v.max_abs_component()
  if not (0.5 <= scaled.dot(scaled) <= 4.0) { return none }
  normalized(scaled)
}

fn normalized(v: Vector) -> Direction {
  proved require 0.5 <= v.dot(v) <= 4.0

  v / v.length()
}

// Returns the part of `v` that's perpendicular to `axis`.
pub fn across(v: Vector, axis: Vector) -> Vector { v - axis * axis.dot(v) }

fn reflection(normal: Vector) -> space.Mat3<F64> {
  projection = space.Mat3 { x: normal * normal.x, y: normal * normal.y, z: normal * normal.z }
  space.Mat3.identity<F64>() - projection * 2.0
}

fn bounced(v: Vector, normal: Vector) -> Vector { reflection(normal).apply(v) }

// The law of reflection: the part along the normal is reversed, and the rest is kept.
spec fn mirror_image(v: Vector, normal: Vector) -> Vector { v - normal * (2.0 * v.dot(normal)) }

pub spec fn is_within(a: Vector, b: Vector, tolerance: F64) -> Bool {
  (a.x - b.x).abs() <= tolerance
    and (a.y - b.y).abs() <= tolerance
    and (a.z - b.z).abs() <= tolerance
}

pub spec fn is_reflection(leaving: Frame, arriving: Frame, normal: Vector) -> Bool {
  is_within(leaving.forward, mirror_image(arriving.forward, normal), 1e-9)
    and is_within(leaving.up, mirror_image(arriving.up, normal), 1e-9)
    and is_within(leaving.right, mirror_image(arriving.right, normal), 1e-9)
}

pub type Frame {
  pub readonly forward: Direction,
  pub readonly up: Direction,
  pub readonly right: Vector,
}
  claim every axis in [@forward, @up, @right] { (axis.length() - 1.0).abs() <= 1e-12 }
  claim @forward.dot(@up).abs() <= 1e-12
  claim @forward.dot(@right).abs() <= 1e-12
  claim @up.dot(@right).abs() <= 1e-12
  claim identical(
    @right,
    if @is_right_handed() { @forward.cross(@up) } else { @up.cross(@forward) },
  )

// Whether `right` is on the right of someone who looks along `forward` with their head toward `up`.
pub fn Frame.is_right_handed(self) -> Bool { @forward.cross(@up).dot(@right) > 0.0 }

// Keeps `forward`, and turns `rough_up` just enough to be perpendicular to it.
pub fn Frame.squared(forward: Direction, rough_up: Vector, is_right_handed: Bool) -> Frame {
  proved require forward.dot(rough_up).abs() <= 0.1, (rough_up.dot(rough_up) - 1.0).abs() <= 0.001
  claim result.is_right_handed() == is_right_handed
  claim identical(result.forward, forward)
  claim identical(result.up, normalized(across(rough_up, forward)))

  prove is_small(rough_up)
  level = across(rough_up, forward)
  prove forward.dot(level).abs() <= 1e-13
  prove 0.5 <= level.dot(level) <= 2.0
  up = normalized(level)
  proof scaling_keeps_angle(forward, level, level.length())
  proof cross_is_unit(forward, up)
  proof cross_is_unit(up, forward)
  right = if is_right_handed { forward.cross(up) } else { up.cross(forward) }
  proof length_is_near_one(forward)
  proof length_is_near_one(up)
  proof length_is_near_one(right)
  proof crosses_are_opposite(forward, up)
  prove (forward.cross(up).dot(right) > 0.0) == is_right_handed
  Frame { forward, up, right }
}

// Like `squared`, for any `rough_up`. Returns none if that runs along `forward`.
pub fn Frame.upright(forward: Direction, rough_up: Vector, is_right_handed: Bool) -> Frame? {
  up = try direction_of(across(rough_up, forward))
  if not (forward.dot(up).abs() <= 0.1) { return none }  // Nothing but rounding was left.
  Frame.squared(forward, up, is_right_handed)
}

// Returns the frame after a mirror whose surface has this normal where the ray meets it. The frame
// is squared again each time, so that rounding can't build up along a long path.
pub fn Frame.reflected(self, normal: Direction) -> Frame {
  claim is_reflection(result, self, normal)
  claim result.is_right_handed() != @is_right_handed()

  proof bouncing_keeps_dot(@forward, @forward, normal)
  proof bouncing_keeps_dot(@up, @up, normal)
  proof bouncing_keeps_dot(@forward, @up, normal)
  forward = bounced(@forward, normal)
  up = bounced(@up, normal)
  proof normalizing_keeps_angle(forward, up)
  leaving = Frame.squared(normalized(forward), up, not @is_right_handed())
  proof forward_is_reflected(@forward, normal)
  proof up_is_reflected(@up, normal, normalized(forward))
  proof right_is_reflected(self, leaving, normal)
  leaving
}
