import random
import vectors { vec3 }
import ./testing/builders { box, dish, rod }
import ./testing/generators { any_direction, between }

test "a box is measured from a face, an edge or a corner, and is solid" {
  (point, distance) = each(
    (vec3(5.0, 5.0, 37.0), 7.0),
    (vec3(-3.0, 5.0, 34.0), 5.0),
    (vec3(11.0, 22.0, -2.0), 3.0),
    (vec3(5.0, 5.0, 5.0), 0.0),
  )
  expect Solid.of_obstacle(box([0.0, 0.0, 0.0], [10.0, 20.0, 30.0])).distance_to(point) == distance
}

test "a rod has round ends, and is solid" {
  (point, distance) =
    each((vec3(3.0, 4.0, 5.0), 3.0), (vec3(0.0, 3.0, 14.0), 3.0), (vec3(1.0, 0.0, -1.0), 0.0))
  expect Solid.of_obstacle(rod([0.0, 0.0, 0.0], [0.0, 0.0, 10.0], 4.0)).distance_to(point)
    == distance
}

test "a box or a rod may shrink to a point" {
  end = [0.0, 0.0, each(0.0, 1e-160, 1e-300)]
  speck = each(box([0.0; 3], end), rod([0.0; 3], end, 0.0))
  expect Solid.of_obstacle(speck).distance_to(vec3(3.0, 0.0, each(4.0, -4.0))) == 5.0
}

test "a flat mirror is a disk, from either side" {
  side = each(1.0, -1.0)
  disk = Solid.of_mirror(dish(each(0.0, 1e-15, -1e-15), 12.0))
  expect disk.distance_to(vec3(5.0, 0.0, 4.0 * side)).is_near(4.0, 1e-12)
  expect disk.distance_to(vec3(0.0, 9.0, 4.0 * side)).is_near(5.0, 1e-12)
}

test "a hemisphere keeps its whole depth, however its curvature is rounded" {
  radius = 49.0 * 1048576.0
  expect 1.0 / radius * radius < 1.0
  expect Solid.of_mirror(dish(1.0 / radius, 2.0 * radius)).distance_to(vec3(0.0, 0.0, radius + 1.0))
    == 1.0
}

// The model starts from the answer. It steps straight out from a point of the surface.
fn expect_steps_measured(seed: u64) {
  var rng = random.new(seed)
  for sign in [1.0, -1.0] {
    radius = between(edit rng, 1.0, 500.0)
    diameter = 2.0 * radius * between(edit rng, 0.01, 90.0).to_radians().sin()
    opening = (1.0 / radius * diameter / 2.0).asin()  // That of the mirror as it's rounded.
    (center, facing) = (any_direction(edit rng) * 300.0, any_direction(edit rng))
    solid = Solid.of_mirror(Mirror { center, facing, diameter, curvature: sign / radius })

    inward = facing * sign
    aside = facing.cross(any_direction(edit rng)).normalize_or_zero()
    middle = center + inward * radius
    [on_face, on_rim, past_rim] = [
      between(edit rng, 0.0, opening),
      opening,
      between(edit rng, opening, 180.0.to_radians()),
    ].map(angle => aside * angle.sin() - inward * angle.cos()) else panic("there are three")
    face = middle + on_face * radius
    rim = middle + on_rim * radius
    lid = rim - aside * between(edit rng, 0.0, diameter)

    step = 10.0.pow(between(edit rng, -3.0, 3.0))
    for point in [face + on_face * step, rim + past_rim * step, lid + inward * step] {
      expect solid.distance_to(point).is_near(step, 1e-9)
    }

    expect solid.distance_to(face.mix(lid, between(edit rng, 0.01, 0.99))) <= 1e-12
  }
}

test "a curved mirror is measured from its face, its rim or its rim's plane" (seed: u64) {
  expect_steps_measured(seed)
}

test "a mirror that's 0.002° short of a hemisphere is measured as closely" {
  expect_steps_measured(14652205672632091679)
}

test "a flat mirror with a hole is a ring" {
  (from_axis, height, distance) = each((0.0, 0.0, 3.0), (0.0, 4.0, 5.0), (4.0, -2.0, 2.0))
  expect Solid.of_mirror(dish(0.0, 12.0, 6.0)).distance_to(vec3(from_axis, 0.0, height)) == distance
}

test "a hole goes through a curved mirror's filling" {
  // The hole's wall is 3 mm from the axis, and runs from a height of 1 mm to 2 mm.
  sign = each(1.0, -1.0)
  (from_axis, height, distance) =
    each((0.0, -3.0, 5.0), (1.0, 1.5, 2.0), (0.0, 6.0, 5.0), (3.5, 1.9, 0.0), (3.0, -1.0, 2.0))
  expect Solid.of_mirror(dish(sign / 5.0, 8.0, 6.0))
    .distance_to(vec3(from_axis, 0.0, height * sign))
    .is_near(distance, 1e-12)
}

// The model cuts what's left into 2,000 upright lines, in the plane of the axis and the point.
test "a drilled mirror is as near as the nearest part that's left" (seed: u64) {
  var rng = random.new(seed)
  radius = between(edit rng, 10.0, 30.0)
  sign = F64(rng.below(3) - 1)
  hole_radius = between(edit rng, 0.0, 10.0)
  solid = Solid.of_mirror(dish(sign / radius, 20.0, 2.0 * hole_radius))
  rim_angle = (10.0 / radius).asin()
  hole_angle = (hole_radius / radius).asin()
  top = sign * radius * (1.0 - rim_angle.cos())
  lines = List.filled_by(2001, step => {
    angle = hole_angle + (rim_angle - hole_angle) * F64(step) / 2000.0
    (radius * angle.sin(), sign * radius * (1.0 - angle.cos()))
  })

  for _ in 0..20 {
    point = any_direction(edit rng) * between(edit rng, 0.0, 25.0)
    nearest = lines
        .map(((from_axis, foot)) => {
          z = point.z.clamp(min(foot, top), max(foot, top))
          (point.xy().length() - from_axis).hypot(point.z - z)
        })
        .min()
      else panic("there are lines")
    expect -1e-9 <= nearest - solid.distance_to(point) <= 0.005
  }
}
