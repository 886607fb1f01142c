import random
import vectors { vec3 }
import extra/space
import server/scenarios { CommandResult, run_command }
import ./frame
import ./main { with_tool }
import ./report
import ./solid { Rod }
import ./testing/builders {
  box, entering, fold, mirrors_for, rod, setup_with, toward, trace_of, up_and_over,
}
import ./testing/command { among_obstacles, expect_check, first_hit, layout_json, periscope }
import ./testing/generators { any_curved_mirror, any_direction, any_folds, between }
import ./testing/real_rays { fate_of, real_ray }

fn checked(traced: Trace, setup: Setup) -> Clearance {
  check(traced, setup) else panic("the beam gets through")
}

fn Clearance.things(self) -> List<Thing?> { @legs.map(nearest => nearest?.thing) }

// Lies beside a beam along x, this far from its central ray.
fn wall(y: F64) -> Obstacle { box([10.0, y, -5.0], [20.0, y + 1.0, 5.0]) }

test "blocked and clipped change just where the printed number does" {
  edge = each(0.0005, 0.0, -0.0005)
  number = each(edge.nextafter(-1.0), edge, edge.nextafter(1.0))
  printed = report.fixed(number, 3)
  expect Nearest { thing: :obstacle(1), gap: number }.is_blocked() == (printed != "0.001")
  expect Rim.measured(1.0, number).passes() == (printed != "-0.001")
}

test "a blocked leg, a clipped rim or a leg that's too wide is enough to fail" {
  back = trace_of([fold(-1.0, 0.0, 0.0)])
  expect checked(back, setup_with(25.4, [wall(12.701)])).is_clear()
  expect not checked(back, setup_with(25.4, [wall(12.7004)])).is_clear()
  expect not checked(back, setup_with(25.402)).is_clear()

  wide = checked(trace_of([fold(-1.0, 0.0, 0.0, -0.05)]), setup_with(20.0, exit_length: 1e9))
  expect wide.is_too_wide and not wide.is_clear()
  expect wide.legs == [none] and wide.rims.size == 1 and wide.rims[0].passes()
}

test "a beam is too oblique within 1e-9 radians of running along the rim's plane, or behind it" {
  (tilt, is_too_oblique) = each((1.01e-9, false), (0.99e-9, true), (0.0, true), (-0.1, true))
  facing = toward(-tilt, 0.0, 1.0)
  dome = Mirror { center: vec3(100.0, 0.0, 4.0), facing, diameter: 50.0, curvature: -1.0 / 30.0 }
  found = checked(path.follow(entering(), [dome]), setup_with(1.0))
  expect (found.rims == [Rim.too_oblique]) == is_too_oblique and not found.is_clear()
}

test "a trace that stopped early isn't checked" {
  mirrors = up_and_over()
  expect check(path.follow(entering(), mirrors.reversed()), setup_with(1.0)) is none
}

test "gaps that print the same are a tie, which the lowest number wins" {
  (first, second, winner) = each((5.0004, 4.9996, 1), (4.99951, 4.999499, 2), (5.0, 5.0, 1))
  expect checked(trace_of([]), setup_with(0.0, [wall(first), wall(second)])).things()
    == [Thing.obstacle(winner)]
}

test "a leg has to clear the mirrors that aren't at its ends, and an obstacle wins a tie" {
  // The fourth mirror stands in the first leg.
  looped = trace_of([
    fold(0.0, 0.0, 1.0),
    fold(-1.0, 0.0, 0.0),
    fold(0.0, 0.0, -1.0, distance: 50.0),
    fold(0.0, 1.0, 0.0),
  ])
  expect checked(looped, setup_with(2.0)).things()[0] == Thing.mirror(4)
  expect checked(looped, setup_with(2.0, [wall(9.0), wall(-0.5)])).things()[0] == Thing.obstacle(2)
}

test "a mirror that's passed twice doesn't block its own legs" {
  [first, back] =
    mirrors_for([fold(0.0, 0.0, 1.0), fold(0.0, 0.0, -1.0)]) else panic("there are two")
  twice = checked(path.follow(entering(), [first, back, first]), setup_with(2.0))
  expect twice.is_clear() and twice.things() == [Thing.mirror(2), none, none, Thing.mirror(2)]

  other = Mirror { ..first, diameter: 25.0 }
  expect not checked(path.follow(entering(), [first, back, other]), setup_with(2.0)).is_clear()
}

test "a drilled mirror's margin is the lesser of the outer rim's and the hole's" {
  // The beam lands 6 mm from the axis, and 6.7 mm from the outer rim.
  square = Mirror { ..mirrors_for([fold(-1.0, 0.0, 0.0)])[0], center: vec3(100.0, 6.0, 0.0) }
  (width, hole_diameter, margin, is_clear) = each(
    (0.0, 12.0, 0.0, true),
    (4.0, 7.0, 0.5, true),
    (4.0, 8.0008, -0.0004, true),
    (4.0, 8.0012, -0.0006, false),
    (13.0, 1.0, -0.5, false),
    (16.0, 1.0, -1.3, false),
    (16.0, 4.0, -2.0, false),
  )
  found = checked(path.follow(entering(), [Mirror { ..square, hole_diameter }]), setup_with(width))
  expect found.rims is [:measured(_, measured)] and measured.is_near(margin, 1e-9)
  expect found.is_clear() == is_clear
}

test "a drilled mirror's margin is the outer rim's, if that's nearer" {
  square = Mirror { ..mirrors_for([fold(-1.0, 0.0, 0.0)])[0], center: vec3(100.0, 9.0, 0.0) }
  found =
    checked(path.follow(entering(), [Mirror { ..square, hole_diameter: 2.0 }]), setup_with(4.0))
  expect found.rims is [:measured(_, margin)] and margin.is_near(1.7, 1e-9)
}

test "a beam is never clear if a real ray in it falls through the hole" (seed: u64) {
  var rng = random.new(seed)
  facing = frame.direction_of(any_direction(edit rng) * 0.9 - vec3(1.0, 0.0, 0.0)) else return
  center = vec3(100.0, 0.0, 0.0) + any_direction(edit rng) * between(edit rng, 0.0, 12.0)
  hole_diameter = between(edit rng, 1.0, 10.0)
  drilled = Mirror { center, facing, diameter: 200.0, curvature: 0.0, hole_diameter }
  found = check(path.follow(entering(), [drilled]), setup_with(10.0)) else return
  for _ in 0..300 {
    start = space.direction(between(edit rng, 0.0, 7.0)) * (4.999 * rng.float().sqrt())
    landed = real_ray(vec3(0.0, start.x, start.y), [drilled]).at
    expect (landed - center).length() >= hole_diameter / 2.0 or not found.is_clear()
  }
}

test "a mirror can slide by less than its margin, any way in its plane, unclipped" (seed: u64) {
  var rng = random.new(seed)
  drawn = any_curved_mirror(edit rng, real_ray(entering().position, []))
  placed = if rng.below(2) == 0 { drawn } else { Mirror { ..drawn, curvature: 0.0 } }
  setup = setup_with(between(edit rng, 0.0, 4.0))
  found = check(path.follow(entering(), [placed]), setup) else return
  [:measured(_, margin)] = found.rims else return
  if margin <= 0.0 { return }

  for _ in 0..30 {
    way = placed.facing.cross(any_direction(edit rng)).normalize_or_zero()
    slid = Mirror { ..placed, center: placed.center + way * (margin * 0.999) }
    after = check(path.follow(entering(), [slid]), setup)
    expect after is some(nudged) and (nudged.is_clear() or nudged.rims == [Rim.too_oblique])
  }
}

// Returns the widest beam that's clear, or none if no beam is.
fn widest_clear(traced: Trace) -> F64? {
  var clear: F64? = none, width = 16.0, step = 16.0
  for _ in 0..24 {
    step /= 2.0
    if (try check(traced, setup_with(width))).is_clear() {
      clear = width
      width += step
    } else {
      width -= step
    }
  }

  clear
}

test "every real ray of a clear beam is reflected once by the first curved mirror" (seed: u64) {
  var rng = random.new(seed)
  for _ in 0..10 {
    flats = mirrors_for(List.filled_by(rng.below(2), _ => fold(0.3, 1.0, -0.6)))
    curved = any_curved_mirror(edit rng, real_ray(entering().position, flats))
    width = widest_clear(path.follow(entering(), flats + [curved])) else continue

    // A spill that prints as 0.000 passes.
    edge = width / 2.0 - 0.00051
    if edge < 0.0 { continue }

    for share in [1.0, rng.float()] {
      for degrees in 0..360 {
        start = space.direction_from_degrees(F64(degrees)) * (edge * share)
        expect fate_of(real_ray(vec3(0.0, start.x, start.y), flats), curved) == :reflected
      }
    }
  }
}

test "a mount just behind a mirror blocks a beam that never reaches it" {
  mount = rod([103.0, 0.0, -20.0], [103.0, 0.0, 20.0], 2.0)
  expect not checked(trace_of([fold(-1.0, 0.0, 0.0)]), setup_with(5.0, [mount])).is_clear()
}

test "a speck anywhere in the beam is never clear, whatever else is near" (seed: u64) {
  var rng = random.new(seed)
  traced = trace_of(any_folds(edit rng))
  diameter = between(edit rng, 0.0, 8.0)
  legs = leg.follow(traced, diameter, 300.0)
  at = rng.below(legs.size)
  along = rng.float() * legs[at].length
  section = legs[at].section_at(along)
  turn = space.direction(between(edit rng, 0.0, 7.0))
  spot = legs[at].point_at(along) + section.first * turn.x + section.second * turn.y

  var obstacles = List.filled_by(3, _ => {
    center = spot + any_direction(edit rng) * between(edit rng, 5.0, 40.0)
    Obstacle.rod(Rod { from: center, to: center, diameter: 1.0 })
  })

  obstacles.insert(rng.below(4), :box(space.Bounds.from_points([spot])))
  found = checked(traced, setup_with(diameter, obstacles, 300.0))
  expect not found.is_clear() and found.legs[at]?.is_blocked() == true
}

test "each leg names what a full search of every thing would" (seed: u64) {
  var rng = random.new(seed)
  mirrors = mirrors_for(any_folds(edit rng))
  traced = path.follow(entering(), mirrors)

  // These are so nearly the same that some tie and some don't.
  (from, to) = (any_direction(edit rng) * 200.0, any_direction(edit rng) * 200.0)
  obstacles =
    List.filled_by(rng.below(5), _ => Obstacle.rod(Rod { from, to, diameter: rng.float() * 0.004 }))
  found = checked(traced, setup_with(9.0, obstacles))
  for at, run in leg.follow(traced, 9.0, 100.0) {
    var gaps = List<(Thing, Text)>()
    for index, obstacle in obstacles {
      gaps.push(
        (:obstacle(index + 1), report.fixed(gap.least(run, Solid.of_obstacle(obstacle)), 3))
      )
    }

    for index, mirror in mirrors {
      if index == at or index == at - 1 { continue }
      gaps.push((:mirror(index + 1), report.fixed(gap.least(run, Solid.of_mirror(mirror)), 3)))
    }

    expect found.legs[at].map(nearest => (nearest.thing, report.fixed(nearest.gap, 3)))
      == gaps.min_by(((_, printed)) => printed.to_float() else panic("it's a number"))
  }
}

test "a periscope clears a box and a rod" with scenarios {
  expect_check(among_obstacles, 0, [
    "Leg 1: gap 15.000 mm to obstacle 1",
    "Rim 1: beam 10.000 mm wide, margin 17.929 mm",
    "Leg 2: gap 25.000 mm to obstacle 1",
    "Rim 2: beam 10.000 mm wide, margin 17.929 mm",
    "Leg 3: gap 9.000 mm to obstacle 2",
    "Clearance:    clear",
  ])
}

test "a beam that runs through a later mirror is blocked" with scenarios {
  input = layout_json(none, `
    "mirrors": [
      {"position": [200, 0, 0], "azimuth": 180, "elevation": 45},
      {"position": [200, 0, 100], "azimuth": 180, "elevation": -45},
      {"position": [100, 0, 100], "azimuth": 0, "elevation": -45},
      {"position": [100, 0, 0], "azimuth": 90, "elevation": 45}
    ],
    "obstacles": []
    `)
  expect_check(input, 4, [
    "Leg 1: gap 0.000 mm to mirror 4, blocked",
    "Rim 1: beam 0.000 mm wide, margin 12.700 mm",
    "Leg 2: gap 87.300 mm to mirror 4",
    "Rim 2: beam 0.000 mm wide, margin 12.700 mm",
    "Leg 3: gap 91.462 mm to mirror 1",
    "Rim 3: beam 0.000 mm wide, margin 12.700 mm",
    "Leg 4: gap 91.462 mm to mirror 1",
    "Rim 4: beam 0.000 mm wide, margin 12.700 mm",
    "Leg 5: gap 91.462 mm to mirror 1",
    "Clearance:    fails",
  ])
}

test "a beam that's aimed at a wall past its exit length is clear" with scenarios {
  wall = `"obstacles": [{"min": [100, 110, 70], "max": [200, 120, 170]}]`
  expect_check(periscope.replace(`"mirrors"`, wall + `, "mirrors"`), 0, [
    "Leg 1: gap 103.838 mm to mirror 2",
    "Rim 1: beam 0.000 mm wide, margin 25.000 mm",
    "Leg 2: gap 110.000 mm to obstacle 1",
    "Rim 2: beam 0.000 mm wide, margin 25.000 mm",
    "Leg 3: gap 10.000 mm to obstacle 1",
    "Clearance:    clear",
  ])
}

test "a box ties with a rod that's nearer by less than is printed" with scenarios {
  input = layout_json(
    "2",
    `
      "mirrors": [],
      "obstacles": [
        {"min": [10, 5.0004, -5], "max": [20, 9, 5]},
        {"from": [50, -5.9996, -9], "to": [50, -5.9996, 9], "diameter": 2}
      ]
      `,
  )
  expect_check(input, 0, ["Leg 1: gap 4.000 mm to obstacle 1", "Clearance:    clear"])
}

test "a double pass clears its own mirror, and is blocked on its way out" with scenarios {
  input = layout_json(
    "4",
    `
      "mirrors": [
        {"position": [100, 0, 0], "azimuth": 180, "elevation": 45},
        {"position": [100, 0, 60], "azimuth": 0, "elevation": -90},
        {"position": [100, 0, 0], "azimuth": 180, "elevation": 45}
      ],
      "obstacles": [
        {"min": [-60, -10, -10], "max": [-30, 10, 10]}
      ],
      "exit_length": 140
      `,
  )
  expect_check(input, 4, [
    "Leg 1: gap 28.000 mm to obstacle 1",
    "Rim 1: beam 4.000 mm wide, margin 9.872 mm",
    "Leg 2: gap 128.000 mm to obstacle 1",
    "Rim 2: beam 4.000 mm wide, margin 10.700 mm",
    "Leg 3: gap 128.000 mm to obstacle 1",
    "Rim 3: beam 4.000 mm wide, margin 9.872 mm",
    "Leg 4: gap -2.000 mm to obstacle 1, blocked",
    "Clearance:    fails",
  ])
}

test "a mirror that's listed again with other numbers isn't a double pass" with scenarios {
  input = layout_json(
    "4",
    `
      "mirrors": [
        {"position": [100, 0, 0], "azimuth": 180, "elevation": 45},
        {"position": [100, 0, 60], "azimuth": 0, "elevation": -90},
        {"position": [100, 0, 0], "azimuth": -180, "elevation": 45}
      ]
      `,
  )
  expect_check(input, 4, [
    "Leg 1: gap -2.000 mm to mirror 3, blocked",
    "Rim 1: beam 4.000 mm wide, margin 9.872 mm",
    "Leg 2: gap -2.000 mm to mirror 3, blocked",
    "Rim 2: beam 4.000 mm wide, margin 10.700 mm",
    "Leg 3: gap -2.000 mm to mirror 1, blocked",
    "Rim 3: beam 4.000 mm wide, margin 9.872 mm",
    "Leg 4: gap -2.000 mm to mirror 1, blocked",
    "Clearance:    fails",
  ])
}

test "legs and rims after a rim that's too oblique are reported as usual" with scenarios {
  input = layout_json(
    "42",
    `
      "mirrors": [
        {"position": [100, 0, 0], "azimuth": 180, "elevation": 0,
         "diameter": 50, "radius_of_curvature": 30},
        {"position": [-20, 0, 0], "azimuth": 0, "elevation": 0, "diameter": 300}
      ],
      "exit_length": 0
      `,
  )
  expect_check(input, 4, [
    "Leg 1: gap -1.000 mm to mirror 2, blocked",
    "Rim 1: too oblique",
    "Leg 2: nothing to clear",
    "Rim 2: beam 294.000 mm wide, margin 3.000 mm",
    "Leg 3: gap -40.417 mm to mirror 1, blocked",
    "Clearance:    fails",
  ])
}

test "a miss gets no verdict, even if the beam was blocked before it" with scenarios {
  input = layout_json(
    "10",
    `
      "mirrors": [
        {"position": [150, 0, 0], "azimuth": 180, "elevation": 45, "diameter": 50},
        {"position": [150, 40, 120], "azimuth": 180, "elevation": -45, "diameter": 50}
      ],
      "obstacles": [{"min": [40, -30, -20], "max": [120, 30, 80]}]
      `,
  )
  stdout = "{first_hit}\n\nStopped at mirror 2: the ray passes 15.000 mm outside its rim\n"
  with_tool(() => {
    expect run_command("", input: input) == CommandResult { exit_code: 1, stdout }
  })
}
