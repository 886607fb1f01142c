import ./helpers { entering, is_near }

const sample = `
  {
    "beam": {"position": [0, 0, 0], "direction": [1, 0, 0], "up": [0, 0, 1], "right": [0, -1, 0]},
    "mirrors": [
      {"position": [100, 0, 0], "azimuth": 180, "elevation": 0},
      {"position": [5, 6, 7], "azimuth": 90, "elevation": 0,
       "diameter": 50, "radius_of_curvature": -200}
    ]
  }
  `

fn problem(before: Str, after: Str) -> Text {
  _ = parse(sample.replace(before, after)) catch e { return e.message }
  "none"
}

test "a mirror is flat and an inch across unless it says otherwise" {
  flat = Mirror {
    center: vec3(100.0, 0.0, 0.0),
    facing: vec3(-1.0, 0.0, 0.0),
    diameter: 25.4,
    curvature: 0.0,
  }

  convex = Mirror {
    center: vec3(5.0, 6.0, 7.0),
    facing: vec3(0.0, 1.0, 0.0),
    diameter: 50.0,
    curvature: -0.005,
  }

  expect parse(sample) == Layout { beam: entering(), mirrors: [flat, convex] }
}

test "directions may have any length, and be slightly out of square" {
  expect parse(sample.replace("[0, 0, 1]", "[0.005, 0, 3]")).beam == entering()
  expect parse(sample.replace("[1, 0, 0]", each("[1e300, 0, 0]", "[1e-300, 0, 0]"))).beam
    == entering()
}

test "right may be on either side" {
  expect is_near(
    parse(sample.replace("[0, -1, 0]", "[0, 1, 0]")).beam.frame.right,
    vec3(0.0, 1.0, 0.0),
  )
}

test "a beam that isn't square is refused" {
  expect problem("[1, 0, 0]", "[0, 0, 0]") == "beam.direction: can't be zero"
  expect problem("[0, 0, 1]", "[0.002, 0, 1]")
    == "beam: direction and up must be perpendicular, but are 89.885° apart"
  expect problem("[0, -1, 0]", "[1, -1, 0]")
    == "beam: direction and right must be perpendicular, but are 45.000° apart"
  expect problem("[0, -1, 0]", "[0, 0, -1]")
    == "beam: up and right must be perpendicular, but are 180.000° apart"
}

test "a mistake in a mirror is reported with its index" {
  expect problem("[100, 0, 0]", "[100, 2e9, 0]") == "mirror 1: position: must be from -1e9 to 1e9"
  expect problem(`"diameter": 50`, `"diameter": 0`)
    == "mirror 2: diameter: must be from 0.001 to 1e9"
  expect problem(`"azimuth": 90, `, "") == "mirror 2: azimuth: is needed"
  expect problem("180", each("1e999", `"NaN"`)).starts_with("mirror 1: azimuth: ")
  expect problem("-200", each("0", "24.9", "-24.9")).starts_with("mirror 2: radius_of_curvature: ")
  expect problem("-200", each("25", "-25", "1e9")) == "none"
}

test "a misspelled field doesn't quietly make a mirror flat" {
  expect problem("radius_of_curvature", "radius").starts_with("mirror 2: radius: ")
}

test "a radius whose focal length could overflow is refused" {
  expect problem("-200", each("1e308", "-1.1e9", "1000000001"))
    == "mirror 2: radius_of_curvature: must be from -1e9 to 1e9, or left out for a flat mirror"
}

test "a beam may be 0.1° out of square, and no more" {
  expect problem("[0, 0, 1]", each("[0.001745, 0, 1]", "[-0.001745, 0, 1]")) == "none"
  expect problem("[0, 0, 1]", each("[0.001746, 0, 1]", "[-0.001746, 0, 1]"))
    .starts_with("beam: direction and up must be perpendicular")
}

test "a coordinate may be 1e9 either way, and no more" {
  (before, place) = each(("[0, 0, 0]", "beam.position"), ("[5, 6, 7]", "mirror 2: position"))
  expect problem(before, "[1e9, -1e9, 1e9]") == "none"
  expect problem(before, each("[1000000001, 0, 0]", "[0, -1000000001, 0]", "[0, 0, 1000000001]"))
    == "{place}: must be from -1e9 to 1e9"
}

test "a diameter may be from 0.001 to 1e9, and no more" {
  flat = `"azimuth": 180`
  expect problem(flat, `"diameter": ` + each("0.001", "1e9") + ", " + flat) == "none"
  expect problem(flat, `"diameter": ` + each("0.000999", "1000000001") + ", " + flat)
    == "mirror 1: diameter: must be from 0.001 to 1e9"
}

test "a mistake that's in no field names the mirror or the layout" {
  expect problem(`"mirrors": [`, `"mirrors": [3, `) == "mirror 1: must be an object"
  expect problem(sample, "[]") == "the layout: must be an object"
}

test "an unknown field that's named like the last possible mirror is refused" {
  name = "mirrors[9223372036854775807]"
  expect problem(`"beam"`, "\"{name}\"").starts_with("{name}: ")
}
