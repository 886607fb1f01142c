// These lemmas bound the rounding in each step of squaring and reflecting a frame.
part of frame

proof fn bouncing_keeps_dot(a: Direction, b: Direction, normal: Direction) {
  claim (bounced(a, normal).dot(bounced(b, normal)) - a.dot(b)).abs() <= 2e-12

  prove (
    bounced(a, normal).dot(bounced(b, normal))
      - a.dot(b)
      - 4.0 * a.dot(normal) * b.dot(normal) * (normal.dot(normal) - 1.0)
  ).abs() <= 1e-12
}

proof fn normalizing_keeps_angle(a: Vector, b: Vector) {
  require 0.9 <= a.dot(a) <= 1.1, b.dot(b) <= 1.1, a.dot(b).abs() <= 4e-12
  claim normalized(a).dot(b).abs() <= 5e-12
}

proof fn length_is_near_one(v: Vector) {
  require (v.dot(v) - 1.0).abs() <= 5e-13
  claim (v.length() - 1.0).abs() <= 1e-12
}

proof fn scaling_keeps_angle(axis: Direction, v: Vector, length: F64) {
  require v.dot(v) <= 2.0, 0.5 <= length <= 2.0, axis.dot(v).abs() <= 1e-13
  claim axis.dot(v / length).abs() <= 5e-13
}

proof fn cross_is_unit(a: Direction, b: Direction) {
  require a.dot(b).abs() <= 1e-12
  claim (a.cross(b).dot(a.cross(b)) - 1.0).abs() <= 5e-13

  prove (a.cross(b).dot(a.cross(b)) - (a.dot(a) * b.dot(b) - a.dot(b) * a.dot(b))).abs() <= 1e-13
}

proof fn crosses_are_opposite(a: Direction, b: Direction) {
  claim (a.cross(b).dot(b.cross(a)) + a.cross(b).dot(a.cross(b))).abs() <= 1e-6
}

proof fn forward_is_reflected(forward: Direction, normal: Direction) {
  require (bounced(forward, normal).dot(bounced(forward, normal)) - 1.0).abs() <= 5e-12
  claim is_within(normalized(bounced(forward, normal)), mirror_image(forward, normal), 1e-10)

  spec rough = bounced(forward, normal)
  bouncing_is_reflecting(forward, normal)
  normalizing_barely_moves(rough)
  errors_add(normalized(rough), rough, mirror_image(forward, normal), 5e-11, 1e-12)
}

proof fn up_is_reflected(up: Direction, normal: Direction, new_forward: Direction) {
  require (bounced(up, normal).dot(bounced(up, normal)) - 1.0).abs() <= 5e-12
  require new_forward.dot(bounced(up, normal)).abs() <= 5e-12
  claim is_within(
    normalized(across(bounced(up, normal), new_forward)),
    mirror_image(up, normal),
    1e-10,
  )

  spec rough = bounced(up, normal)
  spec level = across(rough, new_forward)
  bouncing_is_reflecting(up, normal)
  leveling_barely_moves(rough, new_forward)
  normalizing_barely_moves(level)
  prove is_small(level)
  errors_add(level, rough, mirror_image(up, normal), 6e-12, 1e-12)
  errors_add(normalized(level), level, mirror_image(up, normal), 5e-11, 1e-11)
}

// `right` is never bounced. It's built from the other two, with the opposite hand.
proof fn right_is_reflected(arriving: Frame, leaving: Frame, normal: Direction) {
  require is_within(leaving.forward, mirror_image(arriving.forward, normal), 1e-10)
  require is_within(leaving.up, mirror_image(arriving.up, normal), 1e-10)
  require leaving.is_right_handed() != arriving.is_right_handed()
  claim is_reflection(leaving, arriving, normal)

  if arriving.is_right_handed() {
    cross_is_reflected(arriving.forward, arriving.up, leaving.forward, leaving.up, normal)
  } else {
    cross_is_reflected(arriving.up, arriving.forward, leaving.up, leaving.forward, normal)
  }
}

proof fn cross_is_reflected(
  a: Direction,
  b: Direction,
  new_a: Direction,
  new_b: Direction,
  normal: Direction,
) {
  require is_within(new_a, mirror_image(a, normal), 1e-10)
  require is_within(new_b, mirror_image(b, normal), 1e-10)
  claim is_within(new_b.cross(new_a), mirror_image(a.cross(b), normal), 1e-9)

  spec crossed = mirror_image(b, normal).cross(mirror_image(a, normal))
  crossing_keeps_near(new_b, new_a, mirror_image(b, normal), mirror_image(a, normal))
  reflecting_reverses_cross(a, b, normal)
  errors_add(new_b.cross(new_a), crossed, mirror_image(a.cross(b), normal), 5e-10, 1e-10)
}

proof fn reflecting_reverses_cross(a: Direction, b: Direction, normal: Direction) {
  claim is_within(
    mirror_image(b, normal).cross(mirror_image(a, normal)),
    mirror_image(a.cross(b), normal),
    1e-10,
  )

  // In exact arithmetic, the two differ by just this, since the normal's length isn't quite 1.
  spec excess = a.cross(b) * (2.0 * (normal.dot(normal) - 1.0))
  spec crossed = mirror_image(b, normal).cross(mirror_image(a, normal))
  spec image = mirror_image(a.cross(b), normal)
  prove (crossed.x - image.x - excess.x).abs() <= 1e-11
  prove (crossed.y - image.y - excess.y).abs() <= 1e-11
  prove (crossed.z - image.z - excess.z).abs() <= 1e-11
  prove is_within(excess, Vec3.zero(), 1e-12)
}

proof fn crossing_keeps_near(a: Direction, b: Direction, near_a: Vector, near_b: Vector) {
  require is_within(a, near_a, 1e-10), is_within(b, near_b, 1e-10)
  claim is_within(a.cross(b), near_a.cross(near_b), 5e-10)

  prove (a.cross(b).x - near_a.cross(near_b).x).abs() <= 5e-10
  prove (a.cross(b).y - near_a.cross(near_b).y).abs() <= 5e-10
  prove (a.cross(b).z - near_a.cross(near_b).z).abs() <= 5e-10
}

proof fn bouncing_is_reflecting(v: Direction, normal: Direction) {
  claim is_within(bounced(v, normal), mirror_image(v, normal), 1e-12)

  prove (bounced(v, normal).x - mirror_image(v, normal).x).abs() <= 1e-12
  prove (bounced(v, normal).y - mirror_image(v, normal).y).abs() <= 1e-12
  prove (bounced(v, normal).z - mirror_image(v, normal).z).abs() <= 1e-12
}

proof fn leveling_barely_moves(up: Vector, forward: Direction) {
  require forward.dot(up).abs() <= 5e-12, (up.dot(up) - 1.0).abs() <= 5e-12
  claim is_within(across(up, forward), up, 6e-12)
  claim (across(up, forward).dot(across(up, forward)) - 1.0).abs() <= 5e-11

  prove is_small(up)
}

proof fn normalizing_barely_moves(v: Vector) {
  require (v.dot(v) - 1.0).abs() <= 5e-11
  claim is_within(normalized(v), v, 5e-11)
}

proof fn errors_add(a: Vector, b: Vector, c: Vector, first: F64, second: F64) {
  require is_within(a, Vec3.zero(), 3.0), 0.0 <= first <= 1e-9, 0.0 <= second <= 1e-9
  require is_within(a, b, first), is_within(b, c, second)
  claim is_within(a, c, first + second + 1e-13)
}
