// These lemmas bound the rounding in each step of squaring and reflecting a frame.
part of frame

proof fn bouncing_keeps_dot(a: Direction, b: Direction, normal: Direction) {
  claim (bounced(a, normal).dot(bounced(b, normal)) - a.dot(b)).abs() <= 1e-6

  prove (
    bounced(a, normal).dot(bounced(b, normal))
      - a.dot(b)
      - 4.0 * a.dot(normal) * b.dot(normal) * (normal.dot(normal) - 1.0)
  ).abs() <= 1e-9
}

proof fn normalizing_keeps_angle(a: Vector, b: Vector) {
  require 0.9 <= a.dot(a) <= 1.1, b.dot(b) <= 1.1, a.dot(b).abs() <= 0.01
  claim normalized(a).dot(b).abs() <= 0.1
}

proof fn length_is_near_one(v: Vector) {
  require (v.dot(v) - 1.0).abs() <= 5e-13
  claim (v.length() - 1.0).abs() <= 1e-12
}

proof fn scaling_keeps_angle(axis: Direction, v: Vector, length: F64) {
  require v.dot(v) <= 2.0, 0.5 <= length <= 2.0, axis.dot(v).abs() <= 1e-13
  claim axis.dot(v / length).abs() <= 5e-13
}

proof fn cross_is_unit(a: Direction, b: Direction) {
  require a.dot(b).abs() <= 1e-12
  claim (a.cross(b).dot(a.cross(b)) - 1.0).abs() <= 5e-13

  prove (a.cross(b).dot(a.cross(b)) - (a.dot(a) * b.dot(b) - a.dot(b) * a.dot(b))).abs() <= 1e-13
}

proof fn crosses_are_opposite(a: Direction, b: Direction) {
  claim (a.cross(b).dot(b.cross(a)) + a.cross(b).dot(a.cross(b))).abs() <= 1e-6
}
