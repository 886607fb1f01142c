import random { Rng }
import ./testing/builders { dish, is_near, toward }
import ./testing/generators { Heading, any_direction, between }

fn down() -> Direction { toward(0.0, 0.0, -1.0) }

fn Mirror.miss(self, origin: Vector, forward: Direction) -> Miss? {
  if @meet(origin, forward) is none { @why_missed(origin, forward) } else { none }
}

expect facing_from_tilt(each(90.0, -270.0, 450.0), 0.0) == vec3(0.0, 1.0, 0.0)
expect facing_from_tilt(1e300, -90.0) == vec3(0.0, 0.0, -1.0)
expect is_near(facing_from_tilt(90.0, 1e20), facing_from_tilt(90.0, 280.0))
expect is_near(facing_from_tilt(180.0, 45.0), toward(-1.0, 0.0, 1.0))

test "a flat mirror is hit as far out as its rim, and no further" {
  expect dish(0.0).meet(vec3(6.0, 0.0, 50.0), down())
    == Contact { point: vec3(6.0, 0.0, 0.0), normal: vec3(0.0, 0.0, 1.0), distance: 50.0 }
  expect dish(0.0).miss(vec3(6.5, 0.0, 50.0), down()) == :outside_rim(0.5)
  expect dish(0.0).miss(vec3(6.000000001, 0.0, 50.0), down()) is some(:outside_rim(_))
}

test "the rim counts as a hit, even where its coordinate is rounded" {
  mirror = Mirror { ..dish(each(0.0, 0.005, -0.005), 12.7), center: vec3(10.0, 0.0, 0.0) }
  expect mirror.miss(vec3(16.35, 0.0, 100.0), down()) is none
}

test "the allowance for rounding doesn't stretch the steep wall of a bowl" {
  bowl = Mirror { ..dish(0.09999965221522486, 20.0), center: vec3(1e6, 0.0, 0.0) }
  rim = bowl.outer_rim().center + vec3(10.0, 0.0, 0.0)
  expect bowl.miss(rim + vec3(-50.0, 0.0, 50.0), toward(1.0, 0.0, -1.0)) is none
  expect bowl.miss(rim + vec3(-50.0, 0.0, 50.000001), toward(1.0, 0.0, -1.0)) is not none
}

test "a ray that only grazes a sphere is edge on to it" {
  hemisphere = dish(each(1.0, -1.0) / 6.35, 12.7)
  expect hemisphere.miss(vec3(6.35, 0.0, 100.0), down()) == :never_reached
}

test "off its center, a curved mirror is met on the sphere" {
  sign = each(1.0, -1.0)
  contact = dish(sign / 5.0, 8.0).meet(vec3(3.0, 0.0, 50.0), down()) else panic("it's hit")
  expect is_near(contact.point, vec3(3.0, 0.0, sign))
  expect is_near(contact.normal, vec3(-0.6 * sign, 0.0, 0.8))
  expect dish(sign / 5.0, 8.0).sag(3.0).is_near(sign, 1e-12)
}

test "a hemisphere's depth is whole, while its sag follows the rounded curvature" {
  radius = 49.0 * 1048576.0
  hemisphere = dish(each(1.0, -1.0) / radius, 2.0 * radius)
  expect hemisphere.depth(radius) == radius
  expect 1e-8 < 1.0 - hemisphere.sag(radius).abs() / radius < 2e-8
}

test "a nearly flat mirror a long way off is met accurately" {
  contact = dish(1e-15).meet(vec3(3.0, 0.0, 1e9), down()) else panic("it's hit")
  expect is_near(contact.point, vec3(3.0, 0.0, 4.5e-15), 1e-20)
}

test "the back doesn't reflect" {
  expect dish(each(0.0, 0.1, -0.1)).miss(vec3(1.0, 0.0, -50.0), toward(0.0, 0.0, 1.0)) == :back
}

test "a bowl's near wall hides its far one" {
  expect dish(0.1).miss(vec3(-50.0, 0.0, 1.0), toward(1.0, 0.0, 0.0)) == :back
  expect dish(-0.1).miss(vec3(-50.0, 0.0, -1.0), toward(1.0, 0.0, 0.0)) is none
}

test "a ray passes through the hole from either side, and meets the hole's rim" {
  mirror = dish(each(0.0, 0.1, -0.1), 20.0, 4.0)
  (z, on_rim) = each((50.0, none), (-50.0, some(Miss.back)))
  forward = toward(0.0, 0.0, -z)
  expect mirror.miss(vec3(each(0.0, 1.999999999), 0.0, z), forward) == :through_hole
  expect mirror.miss(vec3(2.0, 0.0, z), forward) == on_rim
}

test "even the smallest hole is open, far from the origin too" {
  center = vec3(each(0.0, 1e9), 0.0, 0.0)
  mirror = Mirror { ..dish(0.0, 20.0, each(5e-324, 1e-12, 1e-5)), center }
  expect mirror.miss(center + vec3(0.0, 0.0, 50.0), down()) == :through_hole
}

test "only where a ray first meets a bowl decides whether it passes through the hole" {
  // This line crosses the sphere at its center, and 6 mm from its axis.
  outward = toward(3.0, 0.0, 1.0)
  expect dish(0.1, 20.0, 4.0).miss(outward * -50.0, outward) == :through_hole
  expect dish(0.1, 20.0, 4.0).miss(outward * 50.0, toward(-3.0, 0.0, -1.0)) == :back
}

test "a mirror isn't reached if it's behind the ray, under its start or edge on" {
  expect dish(each(0.0, 0.1, -0.1)).miss(vec3(0.0, 0.0, each(-50.0, 0.0)), down()) == :never_reached
  expect dish(0.0).miss(vec3(-50.0, 0.0, each(0.0, 1.0)), toward(1.0, 0.0, 0.0)) == :never_reached
}

test "a mirror is edge on within 1e-9 radians, and no further" {
  (slope, at_center, beside) = each(
    (0.99e-9, some(Miss.never_reached), Miss.never_reached),
    (1.01e-9, none, :outside_rim(2.0)),
  )
  grazing = toward(1.0, 0.0, -slope)
  expect dish(each(0.0, -1e-9)).miss(grazing * -64.0, grazing) == at_center
  expect dish(0.0).miss(grazing * -64.0 + vec3(0.0, 8.0, 0.0), grazing) == beside
}

test "a mirror has to be 1e-6 mm ahead" {
  mirror = dish(each(0.0, 0.1, -0.1))
  expect mirror.meet(vec3(0.0, 0.0, 1e-6), down())?.distance == 1e-6
  expect mirror.miss(vec3(0.0, 0.0, 0.99e-6), down()) == :never_reached
}

test "a ray that's aimed at a point of the face meets it there" (
  facing: Heading,
  arrival: Heading,
  aside: Heading,
  bend: i8,
) {
  mirror = Mirror {
    center: vec3(10.0, -20.0, 30.0),
    facing: facing.direction(),
    diameter: 20.0,
    curvature: F64(bend) / 5000.0,
  }

  sideways = frame.across(aside.direction(), mirror.facing) * 9.0
  target = mirror.center + sideways + mirror.facing * mirror.sag(sideways.length())

  // This is within 60° of the axis, so no other part of the mirror is in the way.
  forward = frame.direction_of(arrival.direction() * 0.85 - mirror.facing) else panic("not zero")
  contact = mirror.meet(target - forward * 100.0, forward) else panic("it's hit")
  expect is_near(contact.point, target) and contact.distance.is_near(100.0, 1e-9)
}

// The model uses a sphere's usual equation, about its middle, and shares no code with `meet`.
type Outcome = hit(point: Vector, normal: Vector) | missed(Miss)

fn plain_outcome(mirror: Mirror, origin: Vector, forward: Vector) -> Outcome {
  half_width = mirror.diameter / 2.0
  if mirror.curvature == 0.0 {
    point = crossing(origin, forward, mirror.center, mirror.facing)
    if (point - origin).dot(forward) > 0.0 and (point - mirror.center).length() <= half_width {
      return touch(mirror, point, mirror.facing, forward)
    }

    return :missed(passing(mirror, mirror.center, origin, forward))
  }

  radius = 1.0 / mirror.curvature
  middle = mirror.center + mirror.facing * radius
  rim_cosine = (1.0 - (half_width / radius).powi(2)).sqrt()
  to_closest = (middle - origin).dot(forward)
  half_chord = (radius * radius - (origin + forward * to_closest - middle).length_squared()).sqrt()
  for distance in [to_closest - half_chord, to_closest + half_chord] {
    point = origin + forward * distance
    normal = (middle - point) / radius
    if distance > 0.0 and normal.dot(mirror.facing) >= rim_cosine {
      return touch(mirror, point, normal, forward)
    }
  }

  :missed(passing(mirror, middle - mirror.facing * (radius * rim_cosine), origin, forward))
}

fn passing(mirror: Mirror, rim_middle: Vector, origin: Vector, forward: Vector) -> Miss {
  point = crossing(origin, forward, rim_middle, mirror.facing)
  if [point, mirror.center].all(each_point => (each_point - origin).dot(forward) <= 0.0) {
    return :never_reached
  }

  excess = (point - rim_middle).length() - mirror.diameter / 2.0
  if excess > 0.0 { :outside_rim(excess) } else { :never_reached }
}

fn crossing(origin: Vector, forward: Vector, on_plane: Vector, normal: Vector) -> Vector {
  origin + forward * ((on_plane - origin).dot(normal) / forward.dot(normal))
}

fn touch(mirror: Mirror, point: Vector, normal: Vector, forward: Vector) -> Outcome {
  if (point - mirror.center).cross(mirror.facing).length() < mirror.hole_diameter / 2.0 {
    return :missed(:through_hole)
  }

  if normal.dot(forward) < 0.0 { :hit(point, normal) } else { :missed(:back) }
}

test "rays from all around, and from inside a bowl, end as a plain model says" (seed: u64) {
  var rng = random.new(seed)
  for round in 0..200 {
    // From flat to a whole hemisphere, either way. The model loses precision on a shallower sphere.
    sign = if rng.below(2) == 0 { 1.0 } else { -1.0 }
    curvature = if rng.below(4) == 0 { 0.0 } else { between(edit rng, 0.001, 0.1) * sign }
    center = any_direction(edit rng) * 500.0
    hole_diameter = if round < 100 { 0.0 } else { between(edit rng, 0.0, 20.0) }
    mirror = Mirror {
      ..dish(curvature, 20.0, hole_diameter),
      center,
      facing: any_direction(edit rng),
    }

    origin = center + any_direction(edit rng) * between(edit rng, 1.0, 30.0)
    aim = center + any_direction(edit rng) * between(edit rng, 0.0, 15.0) - origin
    forward = toward(aim.x, aim.y, aim.z)

    match plain_outcome(mirror, origin, forward) {
      :hit(point, normal) => {
        expect mirror.meet(origin, forward) is some(contact)
          and is_near(contact.point, point, 1e-5)
          and is_near(contact.normal, normal, 1e-5)
          and contact.distance.is_near((point - origin).length(), 1e-5)
      }
      :missed(:outside_rim(expected)) => {
        expect mirror.miss(origin, forward) is some(:outside_rim(excess))
          and (excess - expected).abs() <= 1e-5 * (1.0 + expected)
      }
      :missed(reason) => expect mirror.miss(origin, forward) == reason
    }
  }
}

test "a mirror that's wholly ahead, and not edge on, is never said to be behind" (seed: u64) {
  var rng = random.new(seed)
  for _ in 0..100 {
    curvature = if rng.below(2) == 0 { 0.0 } else { between(edit rng, -0.1, 0.1) }
    mirror = Mirror { ..dish(curvature, 20.0), facing: any_direction(edit rng) }
    forward = any_direction(edit rng)
    aside = frame.across(any_direction(edit rng), forward) * between(edit rng, 0.0, 200.0)
    origin = aside - forward * between(edit rng, 20.0, 200.0)
    expect forward.dot(mirror.facing).abs() < 1e-9 or mirror.miss(origin, forward) != :never_reached
  }
}

// A point on a mirror's rim, or on its sphere, with the normal there.
data Spot { point: Vector, normal: Vector }

// `share` runs from 0 at the center to 1 at the rim.
fn any_spot(edit rng: Rng, mirror: Mirror, share: F64) -> Spot {
  outward = unit_across(edit rng, mirror.facing)
  from_axis = share * mirror.diameter / 2.0
  sine = mirror.curvature * from_axis
  Spot {
    point: mirror.center + outward * from_axis + mirror.facing * mirror.sag(from_axis),
    normal: mirror.facing * (1.0 - sine * sine).sqrt() - outward * sine,
  }
}

fn unit_across(edit rng: Rng, axis: Vector) -> Direction {
  first = axis.unit_perpendicular() else panic("it's a direction")
  turn = space.direction_from_degrees(between(edit rng, 0.0, 360.0))
  frame.direction_of(first * turn.x + axis.cross(first) * turn.y) else panic("not zero")
}

// It's 20 mm across, and up to a kilometer from the origin.
fn anywhere(edit rng: Rng, curvature: F64) -> Mirror {
  center = any_direction(edit rng) * 10.0.pow(between(edit rng, 0.0, 6.0))
  Mirror { center, facing: any_direction(edit rng), diameter: 20.0, curvature }
}

test "wherever a mirror is, its rim is hit, and a millionth of a millimeter more isn't" (
  seed: u64,
) {
  var rng = random.new(seed)
  for curvature in [
    0.0,
    0.1,
    -0.1,
    between(edit rng, -0.1, 0.1),
    between(edit rng, -0.001, 0.001),
  ] {
    mirror = anywhere(edit rng, curvature)
    rim = any_spot(edit rng, mirror, 1.0)
    aim = any_direction(edit rng) * 0.5 - rim.normal - mirror.facing
    forward = toward(aim.x, aim.y, aim.z)
    origin = rim.point - forward * between(edit rng, 1.0, 1000.0)
    expect mirror.meet(origin, forward) is some(contact) and is_near(contact.point, rim.point, 1e-7)

    outward = frame.across(rim.point - mirror.center, mirror.facing) / 10.0
    expect mirror.miss(origin + outward * 1e-6, forward) is not none
  }
}

test "wherever a hole is, its rim is hit, and a millionth of a millimeter less isn't" (seed: u64) {
  var rng = random.new(seed)
  for curvature in [0.0, 0.1, -0.1, between(edit rng, -0.1, 0.1)] {
    share = between(edit rng, 0.001, 0.99)
    mirror = Mirror { ..anywhere(edit rng, curvature), hole_diameter: 20.0 * share }
    rim = any_spot(edit rng, mirror, share)
    aim = any_direction(edit rng) * 0.5 - rim.normal - mirror.facing
    forward = toward(aim.x, aim.y, aim.z)
    origin = rim.point - forward * between(edit rng, 1.0, 1000.0)
    expect mirror.meet(origin, forward) is some(contact) and is_near(contact.point, rim.point, 1e-7)

    outward = frame.across(rim.point - mirror.center, mirror.facing) / (10.0 * share)
    expect mirror.miss(origin - outward * 1e-6, forward) == :through_hole
  }
}

test "wherever a sphere is, a tangent misses it, and a ray that dips 0.01° hits" (seed: u64) {
  var rng = random.new(seed)
  for sign in [1.0, -1.0] {
    mirror = anywhere(edit rng, between(edit rng, 0.001, 0.1) * sign)
    spot = any_spot(edit rng, mirror, between(edit rng, 0.0, 0.9))
    tangent = unit_across(edit rng, spot.normal)
    distance = between(edit rng, 1.0, 1000.0)
    expect mirror.first_contact(spot.point - tangent * distance, tangent) is none

    aim = tangent - spot.normal * 0.01.to_radians()
    dipping = toward(aim.x, aim.y, aim.z)
    expect mirror.first_contact(spot.point - dipping * distance, dipping) is not none
  }
}
