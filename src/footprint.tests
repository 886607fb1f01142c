import random
import vectors { vec3 }
import extra/space
import server/scenarios { run_command }
import ./frame { Frame }
import ./main { with_tool }
import ./mirror { Mirror }
import ./path { Beam }
import ./testing/builders { entering, fold, mirrors_for, toward }
import ./testing/command { cassegrain, expect_check, expect_rim, layout_json }
import ./testing/generators { any_direction, any_folds, between }

fn margin_on(only: Mirror, diameter: F64) -> F64 {
  traced = path.follow(entering(), [only])
  margin(leg.follow(traced, diameter, 0.0)[0], traced.hits[0])
}

test "a beam that's square on takes its radius and its offset from the margin" {
  square = mirrors_for([fold(-1.0, 0.0, 0.0)])[0]
  expect margin_on(square, 10.0).is_near(7.7, 1e-12)
  expect margin_on(Mirror { ..square, center: vec3(100.0, 3.0, -4.0) }, 10.0).is_near(2.7, 1e-12)
  expect margin_on(Mirror { ..square, center: vec3(100.0, 3.0, -4.0) }, 0.0).is_near(7.7, 1e-12)
}

test "at 45°, the footprint's furthest point may be on either axis, or on neither" {
  tilted = mirrors_for([fold(0.0, 0.0, 1.0)])[0]
  (center, furthest) = each(
    (vec3(100.0, 0.0, 0.0), 200.0.sqrt()),
    (vec3(103.0, 0.0, 3.0), 200.0.sqrt() + 18.0.sqrt()),
    (vec3(100.0, 3.0, 0.0), 218.0.sqrt()),
    (vec3(100.0, 12.0, 0.0), 22.0),
  )
  expect margin_on(Mirror { ..tilted, center }, 20.0).is_near(12.7 - furthest, 1e-12)
}

test "a grazing beam's footprint is long" {
  facing = toward(-1e-6, 0.0, 1.0)
  grazed = Mirror { center: vec3(100.0, 0.0, 0.0), facing, diameter: 1e6, curvature: 0.0 }
  expect margin_on(grazed, 0.5).is_near(250_000.0, 1e-6)
}

test "at 45°, the footprint nears the hole by its long axis or its short one, or covers it" {
  tilted = Mirror { ..mirrors_for([fold(0.0, 0.0, 1.0)])[0], hole_diameter: 2.0 }
  (center, nearest) = each(
    (vec3(106.0, 0.0, 6.0), 72.0.sqrt() - 50.0.sqrt()),
    (vec3(100.0, 9.0, 0.0), 4.0),
    (vec3(100.0, 3.0, 0.0), 0.0),
  )
  traced = path.follow(entering(), [Mirror { ..tilted, center }])
  expect hole_margin(leg.follow(traced, 10.0, 0.0)[0], traced.hits[0]).is_near(nearest - 1.0, 1e-12)
}

// Returns how far from the axis the rays around the beam's edge cross the plane of a rim that has
// this radius.
fn crossings(arriving: Leg, hit: Hit, radius: F64) -> List<F64> {
  section = arriving.section_at(arriving.length)
  (forward, facing) = (hit.arriving.frame.forward, hit.mirror.facing)
  sphere = 1.0 / hit.mirror.curvature
  on_axis = hit.mirror.center + facing * (sphere * (1.0 - (1.0 - (radius / sphere).powi(2)).sqrt()))
  List.filled_by(3600, step => {
    turn = (F64(step) / 10.0).to_radians()
    start = hit.arriving.position + section.first * turn.cos() + section.second * turn.sin()
    (start + forward * ((on_axis - start).dot(facing) / forward.dot(facing)) - on_axis).length()
  })
}

test "off center on a curved mirror, the margin is that of the beam's outermost ray" (seed: u64) {
  var rng = random.new(seed)
  var mirrors = mirrors_for(any_folds(edit rng) + [fold(-1.0, 0.2, 0.3)])
  at = mirrors.size - 1
  mirrors[at].curvature = between(edit rng, -0.02, 0.02)
  mirrors[at].center = mirrors[at].center + any_direction(edit rng) * 2.0
  traced = path.follow(entering(), mirrors)
  hit = traced.hits.get(at) else return
  arriving = leg.follow(traced, 6.0, 0.0)[at]
  furthest = crossings(arriving, hit, 12.7).max() else panic("there are samples")
  expect -1e-9 <= 12.7 - furthest - margin(arriving, hit) <= 1e-6 * furthest
}

test "on a curved mirror, the hole's margin is that of the beam's innermost ray" (seed: u64) {
  var rng = random.new(seed)
  facing = toward(-1.0, between(edit rng, -1.0, 1.0), between(edit rng, -1.0, 1.0))
  aside = space.direction(between(edit rng, 0.0, 7.0)) * 14.0
  drilled = Mirror {
    center: vec3(100.0, aside.x, aside.y),
    facing,
    diameter: 90.0,
    curvature: between(edit rng, -0.01, 0.01),
    hole_diameter: 16.0,
  }

  traced = path.follow(entering(), [drilled])
  arriving = leg.follow(traced, 6.0, 0.0)[0]
  nearest = crossings(arriving, traced.hits[0], 8.0).min() else panic("there are samples")
  expect -1e-9 <= nearest - 8.0 - hole_margin(arriving, traced.hits[0]) <= 1e-5
}

test "far from the origin, a grazing beam's footprint stays on its hit on a flat mirror" {
  facing = toward(-3.0 - 3e-8, 1.0, 0.0)
  start = Beam {
    position: vec3(1e8, 1e8, 0.0),
    frame: Frame.squared(toward(1.0, 3.0, 0.0), toward(0.0, 0.0, 1.0), is_right_handed: true),
  }

  center = vec3(1e8 + 100.0, 1e8 + 300.0 + each(3e-8, 6e-8, 9e-8), 0.0)
  grazed = Mirror { center, facing, diameter: 100.0, curvature: 0.0 }
  traced = path.follow(start, [grazed])
  off_center = grazed.off_center(traced.hits[0].contact.point)
  expect margin(leg.follow(traced, 0.0, 0.0)[0], traced.hits[0]).is_near(50.0 - off_center, 1e-9)
}

test "a beam that overfills a tilted mirror is clipped" with scenarios {
  input = layout_json(
    "20",
    `
      "mirrors": [
        {"position": [100, 3, 0], "azimuth": 180, "elevation": 45}
      ]
      `,
  )
  expect_check(input, 4, [
    "Leg 1: nothing to clear",
    "Rim 1: beam 20.000 mm wide, margin -2.065 mm, clipped",
    "Leg 2: nothing to clear",
    "Clearance:    fails",
  ])
}

test "a beam whose edge misses a convex mirror is clipped" with scenarios {
  convex = `{"position": [100, 0, 0], "azimuth": 135, "elevation": 0, "radius_of_curvature": -50}`
  expect_rim("17", convex, "beam 17.000 mm wide, margin -0.961 mm, clipped", is_clear: false)
}

test "a hole's margin is measured in the plane of the hole's rim" with scenarios {
  (diameter, rim, is_clear) = each(
    ("6", "beam 6.000 mm wide, margin 3.316 mm", true),
    ("12", "beam 12.000 mm wide, margin -0.600 mm, clipped", false),
  )
  drilled = `
    {"position": [100, 0, 20], "azimuth": 180, "elevation": 40,
     "diameter": 80, "radius_of_curvature": 150, "hole_diameter": 40}
    `
  expect_rim(diameter, drilled, rim, is_clear)
}

test "a beam that touches a hole's edge has no margin" with scenarios {
  drilled = `
    {"position": [100, 10, 0], "azimuth": 180, "elevation": 0, "diameter": 100, "hole_diameter": 10}
    `
  expect_rim("10", drilled, "beam 10.000 mm wide, margin 0.000 mm", is_clear: true)
}

test "a Cassegrain whose beam lands partly in the hole is clipped" with scenarios {
  with_tool(() => {
    ran = run_command("", input: cassegrain.replace(`"hole_diameter": 18`, `"hole_diameter": 34`))
    expect ran.exit_code == 4 and not ran.stdout.contains("blocked")
    expect ran.stdout.contains("Rim 1: beam 8.000 mm wide, margin -1.000 mm, clipped\n")
  })
}

test "a beam that runs along a dome's rim plane is too oblique" with scenarios {
  dome = `
    {"position": [100, 0, 4], "azimuth": 0, "elevation": 90,
     "diameter": 50, "radius_of_curvature": -30}
    `
  expect_rim("1", dome, "too oblique", is_clear: false)
}

test "a beam that starts partly behind its mirror is clear, as if from far back" with scenarios {
  near = `{"position": [2, 0, 0], "azimuth": 135, "elevation": 0}`
  expect_rim("10", near, "beam 10.000 mm wide, margin 5.629 mm", is_clear: true)
}
