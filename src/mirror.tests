import ./helpers { Heading, is_near, toward }

// Stands at the origin, and faces up.
fn dish(curvature: F64, diameter: F64 = 12.0) -> Mirror {
  Mirror { center: Vec3.zero(), facing: toward(0.0, 0.0, 1.0), diameter, curvature }
}

fn down() -> Direction { toward(0.0, 0.0, -1.0) }

fn Mirror.miss(self, origin: Vector, forward: Direction) -> Miss? {
  if @meet(origin, forward) is none { @why_missed(origin, forward) } else { none }
}

expect facing_from_tilt(each(90.0, -270.0, 450.0), 0.0) == vec3(0.0, 1.0, 0.0)
expect facing_from_tilt(1e300, -90.0) == vec3(0.0, 0.0, -1.0)
expect is_near(facing_from_tilt(180.0, 45.0), toward(-1.0, 0.0, 1.0))

test "a flat mirror is hit as far out as its rim, and no further" {
  expect dish(0.0).meet(vec3(6.0, 0.0, 50.0), down())
    == Contact { point: vec3(6.0, 0.0, 0.0), normal: vec3(0.0, 0.0, 1.0), distance: 50.0 }
  expect dish(0.0).miss(vec3(6.5, 0.0, 50.0), down()) == :outside_rim(0.5)
}

test "off its center, a curved mirror is met on the sphere" {
  sign = each(1.0, -1.0)
  contact = dish(sign / 5.0, 8.0).meet(vec3(3.0, 0.0, 50.0), down()) else panic("it's hit")
  expect is_near(contact.point, vec3(3.0, 0.0, sign))
  expect is_near(contact.normal, vec3(-0.6 * sign, 0.0, 0.8))
  expect dish(sign / 5.0, 8.0).sag(3.0).is_near(sign, 1e-12)
}

test "a nearly flat mirror a long way off is met accurately" {
  contact = dish(1e-15).meet(vec3(3.0, 0.0, 1e9), down()) else panic("it's hit")
  expect is_near(contact.point, vec3(3.0, 0.0, 4.5e-15), 1e-20)
}

test "the back doesn't reflect" {
  expect dish(each(0.0, 0.1, -0.1)).miss(vec3(1.0, 0.0, -50.0), toward(0.0, 0.0, 1.0)) == :back
}

test "a bowl's near wall hides its far one" {
  expect dish(0.1).miss(vec3(-50.0, 0.0, 1.0), toward(1.0, 0.0, 0.0)) == :back
  expect dish(-0.1).miss(vec3(-50.0, 0.0, -1.0), toward(1.0, 0.0, 0.0)) is none
}

test "a mirror isn't reached if it's behind the ray, under its start or edge on" {
  expect dish(each(0.0, 0.1, -0.1)).miss(vec3(0.0, 0.0, each(-50.0, 0.0)), down()) == :never_reached
  expect dish(0.0).miss(vec3(-50.0, 0.0, each(0.0, 1.0)), toward(1.0, 0.0, 0.0)) == :never_reached
}

test "a ray that's aimed at a point of the face meets it there" (
  facing: Heading,
  arrival: Heading,
  aside: Heading,
  bend: i8,
) {
  mirror = Mirror {
    center: vec3(10.0, -20.0, 30.0),
    facing: facing.direction(),
    diameter: 20.0,
    curvature: F64(bend) / 5000.0,
  }

  sideways = frame.across(aside.direction(), mirror.facing) * 9.0
  target = mirror.center + sideways + mirror.facing * mirror.sag(sideways.length())

  // This is within 60° of the axis, so no other part of the mirror is in the way.
  forward = frame.direction_of(arrival.direction() * 0.85 - mirror.facing) else panic("not zero")
  contact = mirror.meet(target - forward * 100.0, forward) else panic("it's hit")
  expect is_near(contact.point, target) and contact.distance.is_near(100.0, 1e-9)
}
