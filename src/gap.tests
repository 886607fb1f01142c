import random { Rng }
import vectors { vec3 }
import extra/space
import ./frame { Direction, Frame, Vector }
import ./mirror { Mirror }
import ./path { Beam }
import ./solid { Rod }
import ./testing/builders { box, fold, rod, toward, trace_of }
import ./testing/generators { any_direction, any_folds, between }

// Runs along x from the origin.
fn straight(diameter: F64, length: F64) -> Leg { leg.follow(trace_of([]), diameter, length)[0] }

test "a gap is to the nearest point of the leg, which may be either end" {
  (x, expected) = each((-9.0, 3.0), (37.0, 2.0), (103.0, 3.0))
  block = Solid.of_obstacle(box([x, 4.0, -1.0], [x + 6.0, 9.0, 1.0]))
  expect least(straight(4.0, 100.0), block).is_near(expected, 1e-9)
}

test "a sheet or a wire of no thickness is found anywhere along the longest leg" {
  x = each(0.001, 123.456, 987_654_321.123)
  thin = each(box([x, -1.0, -1.0], [x, 1.0, 1.0]), rod([x, -1.0, 0.0], [x, 1.0, 0.0], 0.0))
  expect least(straight(0.0, 1e9), Solid.of_obstacle(thin)).is_near(0.0, 1e-9 + 1e-14 * x)
}

test "a leg of no length is a point" {
  ball = Solid.of_obstacle(rod([9.0, 0.0, 0.0], [9.0, 0.0, 0.0], 2.0))
  expect least(straight(4.0, 0.0), ball) == 6.0
}

test "the gap can be least where the beam is wide, and not where the ray is nearest" {
  // The beam goes back along x, through a focus at x = 50, and is 60 mm wide at x = -100.
  through = leg.follow(trace_of([fold(-1.0, 0.0, 0.0, 0.01)]), 20.0, 200.0)[1]
  leaning = Solid.of_obstacle(rod([200.0, 25.0, 0.0], [-200.0, 45.0, 0.0], 0.0))
  expect least(through, leaning).is_near(40.0 / 1.0025.sqrt() - 30.0, 1e-9)
}

test "a leg that runs for 1e9 mm beside a rod or a mirror is measured, and soon" (seed: u64) {
  var rng = random.new(seed)
  carried = Frame.upright(any_direction(edit rng), any_direction(edit rng), true) else return
  start = Beam { position: carried.forward * -1e9 + any_direction(edit rng) * 1e8, frame: carried }
  long = leg.follow(path.follow(start, []), 0.002, 1e9)[0]
  [from, center, to] = [0.0, 5e8, 1e9].map(along => long.point_at(along) + carried.up * 0.003)
    else panic("there are three")
  for beside in [
    Solid.of_obstacle(:rod(Rod { from, to, diameter: 0.0 })),
    Solid.of_mirror(Mirror { center, facing: carried.up, diameter: 1e9, curvature: 0.0 }),
  ] {
    expect least(long, beside).is_near(0.002, 1e-5)
  }
}

fn any_solid(edit rng: Rng, near: Vector) -> Solid {
  [a, b] = [0, 1].map(_ => near + any_direction(edit rng) * between(edit rng, 0.0, 150.0))
    else panic("there are two")
  diameter = between(edit rng, 1.0, 60.0)
  curvature = F64(rng.below(3) - 1) * between(edit rng, 0.0, 2.0 / diameter)
  match rng.below(3) {
    0 => Solid.of_obstacle(:box(space.Bounds.from_points([a, b])))
    1 => Solid.of_obstacle(:rod(Rod { from: a, to: b, diameter }))
    else =>
      Solid.of_mirror(Mirror { center: a, facing: any_direction(edit rng), diameter, curvature })
  }
}

// The model walks the leg in 1,000 steps, and then closes in on each dip that it passed. A
// closer look takes in three steps each way, since a small hole can split a dip in two.
fn walked(run: Leg, thing: Solid, from: F64, to: F64, steps: Int = 1000) -> F64 {
  places = List.filled_by(steps + 1, step => from + (to - from) * F64(step) / F64(steps))
  gaps = places.map(along => thing.distance_to(run.point_at(along)) - run.width_at(along) / 2.0)
  lowest = gaps.find_min_by(gap => gap) else panic("there are steps")
  if to - from < 1e-10 { return gaps[lowest] }

  var found = gaps[lowest]
  for at in 0..=steps {
    (before, after) = (max(at - 1, 0), min(at + 1, steps))
    is_dip = gaps[at] < gaps[before] - 1e-9 and gaps[at] <= gaps[after]
    if at == lowest or is_dip {
      found = min(found, walked(run, thing, places[max(at - 3, 0)], places[min(at + 3, steps)], 60))
    }
  }

  found
}

test "no point of any leg has a smaller gap, and some point has that one" (seed: u64) {
  var rng = random.new(seed)
  legs = leg.follow(trace_of(any_folds(edit rng)), between(edit rng, 0.0, 60.0), 400.0)
  last = legs.last() else panic("the first leg isn't too wide")
  thing = any_solid(edit rng, last.point_at(between(edit rng, 0.0, 400.0)))
  expect_walk_agrees(edit rng, last, thing)
}

fn expect_walk_agrees(edit rng: Rng, last: Leg, thing: Solid) {
  expected = walked(last, thing, 0.0, last.length)
  expect least(last, thing).is_near(expected, 1e-8)

  // A ceiling hides only the gaps that are above it.
  slack = 10.0.pow(between(edit rng, -6.0, 2.0))
  expect least(last, thing, expected + slack).is_near(expected, 1e-8)
  expect least(last, thing, expected - slack) >= expected - 1e-8
}

fn drilled(
  center: Vector,
  facing: Direction,
  diameter: F64,
  hole_diameter: F64,
  curvature: F64 = 0.0,
) -> Solid {
  Solid.of_mirror(Mirror { center, facing, diameter, curvature, hole_diameter })
}

test "a leg through a hole gets its gap to the hole's wall" {
  (y, expected) = each((0.0, 8.0), (3.0, 5.0), (9.0, -1.0), (15.0, -2.0))
  ring = drilled(vec3(37.0, y, 0.0), toward(1.0, 0.0, 0.0), 60.0, 20.0, each(0.0, 0.03, -0.03))
  expect least(straight(4.0, 100.0), ring).is_near(expected, 1e-8)
}

test "a leg that crosses over a hole isn't taken to be clear of the face around it" {
  // Its two ends and its middle are each 10 mm from the ring, so those alone show no bend.
  ring = drilled(vec3(40.0, 0.0, 0.0), toward(0.0, 0.0, 1.0), 60.0, 20.0)
  expect least(straight(4.0, 80.0), ring) == -2.0
}

test "a leg along a long bore, or across a wide ring, is measured, and soon" (seed: u64) {
  var rng = random.new(seed)
  carried = Frame.upright(any_direction(edit rng), any_direction(edit rng), true) else return
  start = Beam { position: carried.forward * -1e9 + any_direction(edit rng) * 1e8, frame: carried }
  long = leg.follow(path.follow(start, []), 0.002, 1e9)[0]
  middle = long.point_at(5e8)
  aside = carried.right * between(edit rng, 0.0, 4e8)
  for beside in [
    drilled(middle, carried.forward, 1e9, 0.006, 2e-9),
    drilled(middle + carried.up * (1e8 - 0.003), carried.forward, 1e9, 2e8, 2e-9),
    drilled(middle + aside + carried.up * 0.003, carried.up, 1e9, 4e8),
  ] {
    expect least(long, beside).is_near(0.002, 1e-5)
  }
}

test "through a hole or past it, no point of a leg has a smaller gap" (seed: u64) {
  expect_holes_measured(seed)
}

test "a leg that passes both sides of a hole in quick turn gets the smaller gap" {
  expect_holes_measured(6747905714363119987)
}

fn expect_holes_measured(seed: u64) {
  var rng = random.new(seed)
  length = 10.0.pow(between(edit rng, 1.0, 2.6))
  legs = leg.follow(trace_of(any_folds(edit rng)), between(edit rng, 0.0, 20.0), length)
  last = legs.last() else panic("the first leg isn't too wide")
  for _ in 0..3 {
    diameter = between(edit rng, 10.0, 100.0)
    hole_diameter = diameter * rng.float()
    curvature = F64(rng.below(3) - 1) * between(edit rng, 0.0, 2.0 / diameter)
    center =
      last.point_at(rng.float() * length) + any_direction(edit rng) * (rng.float() * hole_diameter)
    thing = drilled(center, any_direction(edit rng), diameter, hole_diameter, curvature)
    expect_walk_agrees(edit rng, last, thing)
  }
}

test "a leg through a hole's very edge touches it, at any size and slant" (seed: u64) {
  var rng = random.new(seed)
  for _ in 0..20 {
    [distance, length, radius] =
      [0, 1, 2].map(_ => 10.0.pow(between(edit rng, -3.0, 8.7))) else panic("there are three")
    carried = Frame.upright(any_direction(edit rng), any_direction(edit rng), true) else continue
    start = Beam { position: any_direction(edit rng) * distance, frame: carried }
    run = leg.follow(path.follow(start, []), 0.0, length)[0]

    // The leg runs almost along the axis, or almost across it, or anywhere between.
    lean = any_direction(edit rng) * 10.0.pow(between(edit rng, -16.0, 1.0))
    square = if rng.below(2) == 0 { carried.forward } else { carried.up }
    facing = frame.direction_of(square + lean) else continue
    outward = facing.cross(any_direction(edit rng)).normalize_or_zero()
    sine = [rng.float(), 1e-9, 0.999][rng.below(3)]
    sign = F64(rng.below(3) - 1)
    sag = sign * radius * sine * sine / (1.0 + (1.0 - sine * sine).sqrt())
    center = run.point_at(rng.float() * length) - outward * (radius * sine) - facing * sag
    thing = drilled(center, facing, 2.0 * radius, 2.0 * radius * sine, sign / radius)
    expect least(run, thing) <= 2e-9 + 2e-14 * (distance + length + radius)
  }
}
