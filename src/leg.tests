import random
import vectors { vec3 }
import server/scenarios
import ./testing/builders { entering, fold, is_near, mirrors_for, trace_of, up_and_over }
import ./testing/command { expect_check, layout_json }
import ./testing/generators { any_folds }
import ./testing/real_rays { real_ray }

test "flat mirrors keep the beam's diameter, on legs that run from hit to hit" {
  diameter = each(0.0, 10.0, 1e9)
  legs = follow(path.follow(entering(), up_and_over()), diameter, 40.0)
  ends = [vec3(100.0, 0.0, 0.0), vec3(100.0, 0.0, 100.0), vec3(100.0, 40.0, 100.0)]
  expect legs.size == 3
  for at, leg in legs {
    expect is_near(leg.point_at(leg.length), ends[at])
    expect leg.width_at(0.0) == diameter and leg.width_at(leg.length) == diameter
  }
}

test "a beam narrows to a focus and widens again, even with a mirror at that focus" {
  folds = [fold(-1.0, 0.0, 0.0, 1.0 / 256.0), fold(1.0, 2.0, 3.0, each(0.0, 0.01), distance: 128.0)]
  [_, narrowing, widening] = follow(trace_of(folds), 8.0, 100.0) else panic("there are three")
  expect narrowing.width_at(32.0).is_near(6.0, 1e-9) and narrowing.width_at(128.0) <= 1e-9
  expect widening.width_at(64.0).is_near(4.0, 1e-9)
}

test "an astigmatic beam is as wide as its wider section" {
  // The foci are at 100 and 200 mm.
  last = follow(trace_of([fold(0.0, 1.0, 0.0, 1.0 / (200.0 * 2.0.sqrt()))]), 12.0, 300.0)[1]
  (along, width) = each((100.0, 6.0), (400.0 / 3.0, 4.0), (200.0, 12.0), (300.0, 24.0))
  expect last.width_at(along).is_near(width, 1e-9)
}

test "the legs stop before one that's over 1e9 mm wide" {
  // The width grows by a diameter in every 16 mm.
  spreading = fold(-1.0, 0.0, 0.0, -1.0 / 32.0)
  expect follow(trace_of([spreading]), 1e8, 144.0).size == 2
  expect follow(trace_of([spreading]), 1e8, 144.001).size == 1

  // The second mirror would narrow it again.
  gathering = fold(1.0, 0.0, 0.0, 1.0 / 32.0, distance: 145.0)
  expect follow(trace_of([spreading, gathering]), 1e8, 1.0).size == 1
}

test "a beam of no width keeps it, however much the mirrors would spread it" {
  folds = List.filled_by(60, at => fold(if at % 2 == 0 { -1.0 } else { 1.0 }, 0.0, 0.0, -0.05, 1e8))
  legs = follow(trace_of(folds), 0.0, 1e9)
  expect legs.size == 61 and legs.all(leg => leg.width_at(leg.length) == 0.0)
}

test "the cross-section and its width are those of real rays around the central one" (seed: u64) {
  var rng = random.new(seed)
  mirrors = mirrors_for(any_folds(edit rng))
  last = follow(path.follow(entering(), mirrors), 2.0, 300.0)[mirrors.size]
  along = rng.float() * last.length
  section = last.section_at(along)
  width = last.width_at(along)

  var furthest = 0.0
  for degrees in 0..180 {
    turn = F64(degrees).to_radians()
    aside = vec3(0.0, -turn.sin(), turn.cos()) * 1e-4
    [one, other] = [aside, aside * -1.0].map(start => {
      ray = real_ray(start, mirrors)
      forward = last.start.frame.forward
      ray.at
        + ray.heading * ((last.point_at(along) - ray.at).dot(forward) / ray.heading.dot(forward))
    }) else panic("there are two")

    edge = (one - other) / 2e-4
    expect is_near(
      edge,
      section.first * turn.cos() + section.second * turn.sin(),
      1e-4 * (1.0 + width),
    )
    furthest = max(furthest, edge.length())
  }

  expect width.is_near(2.0 * furthest, 1e-4 * (1.0 + width))
}

test "an astigmatic beam passes a slot near its foci" with scenarios {
  input = layout_json(
    "20",
    `
      "mirrors": [
        {"position": [100, 0, 0], "azimuth": 135, "elevation": 0,
         "diameter": 50, "radius_of_curvature": 400}
      ],
      "obstacles": [
        {"min": [109, 180, -20], "max": [140, 190, 20]},
        {"min": [60, 180, -20], "max": [91, 190, 20]}
      ],
      "exit_length": 250
      `,
  )
  expect_check(input, 0, [
    "Leg 1: gap 170.000 mm to obstacle 2",
    "Rim 1: beam 20.000 mm wide, margin 10.076 mm",
    "Leg 2: gap 5.358 mm to obstacle 1",
    "Clearance:    clear",
  ])
}

test "a beam is reshaped by curved mirrors that aren't in one plane" with scenarios {
  input = layout_json(
    "20",
    `
      "mirrors": [
        {"position": [160, 0, 0], "azimuth": 163.61, "elevation": 42.52, "diameter": 50},
        {"position": [160, 40, 130], "azimuth": 27.37, "elevation": -49.03,
         "diameter": 50, "radius_of_curvature": 1500},
        {"position": [280, 150, 130], "azimuth": -128.68, "elevation": -48.56, "diameter": 50},
        {"position": [300, 150, 30], "azimuth": 26.89, "elevation": 50.06,
         "diameter": 50, "radius_of_curvature": 400}
      ],
      "obstacles": [
        {"min": [190, -20, 0], "max": [270, 110, 100]},
        {"from": [380, 160, -50], "to": [370, 170, 90], "diameter": 12.7}
      ],
      "exit_length": 300
      `,
  )
  expect_check(input, 0, [
    "Leg 1: gap 20.000 mm to obstacle 1",
    "Rim 1: beam 20.000 mm wide, margin 10.858 mm",
    "Leg 2: gap 19.995 mm to obstacle 1",
    "Rim 2: beam 20.000 mm wide, margin 8.958 mm",
    "Leg 3: gap 20.345 mm to obstacle 1",
    "Rim 3: beam 17.252 mm wide, margin 14.877 mm",
    "Leg 4: gap 34.579 mm to obstacle 1",
    "Rim 4: beam 15.531 mm wide, margin 15.784 mm",
    "Leg 5: gap 1.430 mm to obstacle 2",
    "Clearance:    clear",
  ])
}

test "a dome spreads a beam until its last leg is too wide" with scenarios {
  input = layout_json(
    "20",
    `
      "mirrors": [
        {"position": [100, 0, 0], "azimuth": 180, "elevation": 0, "radius_of_curvature": -20}
      ],
      "exit_length": 1e9
      `,
  )
  expect_check(input, 4, [
    "Leg 1: nothing to clear",
    "Rim 1: beam 20.000 mm wide, margin 2.700 mm",
    "Leg 2: too wide",
    "Clearance:    fails",
  ])
}
