import server/scenarios { run_command }
import ./main { with_tool }
import ./testing/builders { box, entering, is_near, rod, setup_with }
import ./testing/command { layout_json, refused }

const sample = `
  {
    "beam": {"position": [0, 0, 0], "direction": [1, 0, 0], "up": [0, 0, 1], "right": [0, -1, 0]},
    "mirrors": [
      {"position": [100, 0, 0], "azimuth": 180, "elevation": 0},
      {"position": [5, 6, 7], "azimuth": 90, "elevation": 0,
       "diameter": 50, "radius_of_curvature": -200}
    ]
  }
  `

fn problem(before: Str, after: Str) -> Text {
  _ = parse(sample.replace(before, after)) catch e { return e.message }
  "none"
}

test "a mirror is flat and an inch across unless it says otherwise" {
  flat = Mirror {
    center: vec3(100.0, 0.0, 0.0),
    facing: vec3(-1.0, 0.0, 0.0),
    diameter: 25.4,
    curvature: 0.0,
    listed_tilt: (180.0, 0.0),
  }

  convex = Mirror {
    center: vec3(5.0, 6.0, 7.0),
    facing: vec3(0.0, 1.0, 0.0),
    diameter: 50.0,
    curvature: -0.005,
    listed_tilt: (90.0, 0.0),
  }

  expect parse(sample) == Layout { beam: entering(), mirrors: [flat, convex] }
}

test "directions may have any length, and be slightly out of square" {
  expect parse(sample.replace("[0, 0, 1]", "[0.005, 0, 3]")).beam == entering()
  expect parse(sample.replace("[1, 0, 0]", each("[1e300, 0, 0]", "[1e-300, 0, 0]"))).beam
    == entering()
}

test "right may be on either side" {
  expect is_near(
    parse(sample.replace("[0, -1, 0]", "[0, 1, 0]")).beam.frame.right,
    vec3(0.0, 1.0, 0.0),
  )
}

test "a beam that isn't square is refused" {
  expect problem("[1, 0, 0]", "[0, 0, 0]") == "beam.direction: can't be zero"
  expect problem("[0, 0, 1]", "[0.002, 0, 1]")
    == "beam: direction and up must be perpendicular, but are 89.885° apart"
  expect problem("[0, -1, 0]", "[1, -1, 0]")
    == "beam: direction and right must be perpendicular, but are 45.000° apart"
  expect problem("[0, -1, 0]", "[0, 0, -1]")
    == "beam: up and right must be perpendicular, but are 180.000° apart"
}

test "a mistake in a mirror is reported with its index" {
  expect problem("[100, 0, 0]", "[100, 2e9, 0]") == "mirror 1: position: must be from -1e9 to 1e9"
  expect problem(`"diameter": 50`, `"diameter": 0`)
    == "mirror 2: diameter: must be from 0.001 to 1e9"
  expect problem(`"azimuth": 90, `, "") == "mirror 2: azimuth: is needed"
  expect problem("180", each("1e999", `"NaN"`)).starts_with("mirror 1: azimuth: ")
  expect problem("-200", each("0", "24.9", "-24.9")).starts_with("mirror 2: radius_of_curvature: ")
  expect problem("-200", each("25", "-25", "1e9")) == "none"
}

test "a misspelled field doesn't quietly make a mirror flat" {
  expect problem("radius_of_curvature", "radius").starts_with("mirror 2: radius: ")
}

test "a radius whose focal length could overflow is refused" {
  expect problem("-200", each("1e308", "-1.1e9", "1000000001"))
    == "mirror 2: radius_of_curvature: must be from -1e9 to 1e9, or left out for a flat mirror"
}

test "a beam may be 0.1° out of square, and no more" {
  expect problem("[0, 0, 1]", each("[0.001745, 0, 1]", "[-0.001745, 0, 1]")) == "none"
  expect problem("[0, 0, 1]", each("[0.001746, 0, 1]", "[-0.001746, 0, 1]"))
    .starts_with("beam: direction and up must be perpendicular")
}

test "a coordinate may be 1e9 either way, and no more" {
  (before, place) = each(("[0, 0, 0]", "beam.position"), ("[5, 6, 7]", "mirror 2: position"))
  expect problem(before, "[1e9, -1e9, 1e9]") == "none"
  expect problem(before, each("[1000000001, 0, 0]", "[0, -1000000001, 0]", "[0, 0, 1000000001]"))
    == "{place}: must be from -1e9 to 1e9"
}

test "a diameter may be from 0.001 to 1e9, and no more" {
  flat = `"azimuth": 180`
  expect problem(flat, `"diameter": ` + each("0.001", "1e9") + ", " + flat) == "none"
  expect problem(flat, `"diameter": ` + each("0.000999", "1000000001") + ", " + flat)
    == "mirror 1: diameter: must be from 0.001 to 1e9"
}

test "a hole may be from 0 to just under its mirror's diameter, and doesn't turn the check on" {
  (size, read_as) = each(("0", 0.0), ("-0", 0.0), ("1e-300", 1e-300), ("49.999999", 49.999999))
  given = parse(sample.replace("-200", `-200, "hole_diameter": ` + size))
  expect given.mirrors.map(listed => listed.hole_diameter) == [0.0, read_as] and given.setup is none
}

test "any other hole is refused, and names its mirror" {
  expect problem("-200", `-200, "hole_diameter": ` + each("-1e-300", "50", "1e300"))
    == "mirror 2: hole_diameter: must be at least 0, and less than the diameter"
  expect problem("180", `180, "hole_diameter": ` + each("25.4", "null", "1e999", `"3"`))
    .starts_with("mirror 1: hole_diameter: ")
}

test "a mistake that's in no field names the mirror or the layout" {
  expect problem(`"mirrors": [`, `"mirrors": [3, `) == "mirror 1: must be an object"
  expect problem(sample, "[]") == "the layout: must be an object"
}

test "an unknown field that's named like the last possible mirror is refused" {
  name = "mirrors[9223372036854775807]"
  expect problem(`"beam"`, "\"{name}\"").starts_with("{name}: ")
}

fn with_field(field: Str) -> Text { sample.replace(`"mirrors"`, field + `, "mirrors"`) }

fn field_problem(field: Str) -> Text { problem(sample, with_field(field)) }

// The obstacle is listed second.
fn obstacle_problem(fields: Str) -> Text {
  field_problem(`"obstacles": [{"min": [0, 0, 0], "max": [0, 0, 0]}, {` + fields + "}]")
}

test "any one of three fields turns the check on, even at its default" {
  expect parse(sample).setup is none
  expect parse(with_field(each(`"exit_length": 100`, `"obstacles": []`))).setup == setup_with(0.0)
  expect parse(sample.replace(`"up"`, `"diameter": 0, "up"`)).setup == setup_with(0.0)
}

test "obstacles are read in order, and a box may be flat and a rod's ends equal" {
  given = with_field(`
    "exit_length": 7,
    "obstacles": [
      {"from": [1, 2, 3], "to": [1, 2, 3], "diameter": 0},
      {"min": [1, 2, 3], "max": [4, 2, 6]}
    ]
    `)
  listed = [rod([1.0, 2.0, 3.0], [1.0, 2.0, 3.0], 0.0), box([1.0, 2.0, 3.0], [4.0, 2.0, 6.0])]
  expect parse(given).setup == setup_with(0.0, listed, 7.0)
}

test "the check's sizes may be from 0 to 1e9, and no more" {
  (size, is_allowed) = each(("0", true), ("1e9", true), ("-1e-300", false), ("1000000001", false))
  for (place, found) in [
    ("beam.diameter", problem(`"up"`, "\"diameter\": {size}, \"up\"")),
    ("exit_length", field_problem(`"exit_length": ` + size)),
    (
      "obstacle 2: diameter",
      obstacle_problem(`"from": [0, 0, 0], "to": [0, 0, 0], "diameter": ` + size),
    ),
  ] {
    expect found == if is_allowed { "none" } else { "{place}: must be from 0 to 1e9" }
  }
}

test "an obstacle's coordinates keep their limits" {
  name = each("min", "max", "from", "to")
  expect obstacle_problem("\"{name}\": [0, -1000000001, 0]")
    == "obstacle 2: {name}: must be from -1e9 to 1e9"
}

test "an obstacle has all of a box's fields or all of a rod's, and no others" {
  fields = [
    `"min": [0, 0, 0]`,
    `"max": [1, 1, 1]`,
    `"from": [0, 0, 0]`,
    `"to": [1, 1, 1]`,
    `"diameter": 1`,
    `"radius": 1`,
  ]
  for choice in 0..64 {
    chosen = List.filled_by(6, at => at).filter(at => (choice >> at) % 2 == 1)
    found = obstacle_problem(chosen.map(at => fields[at]).join(", "))
    expect if chosen == [0, 1] or chosen == [2, 3, 4] {
      found == "none"
    } else {
      found.starts_with("obstacle 2: ")
    }
  }

  expect obstacle_problem(fields[0]) == "obstacle 2: max: is needed"
}

test "min can't be above max on any axis" {
  expect obstacle_problem(
    `"max": [0, 0, 0], "min": ` + each("[1, 0, 0]", "[0, 1, 0]", "[-1, -1, 1e-9]")
  ) == "obstacle 2: min can't be above max"
}

test "a null doesn't turn the check off, though it still makes a mirror flat" {
  name = each("exit_length", "obstacles")
  expect field_problem("\"{name}\": null").starts_with("{name}: ")
  expect problem(`"up"`, `"diameter": null, "up"`).starts_with("beam.diameter: ")
  expect obstacle_problem(`"min": [0, 0, 0], "max": [0, 0, 0], "to": null`)
    .starts_with("obstacle 2: to: ")
  expect problem("-200", "null") == "none"
}

test "a mirror is listed again only if its numbers are the same" {
  (again, is_same) = each(
    (`"azimuth": 180.0, "elevation": -0, "diameter": 25.4`, true),
    (`"azimuth": -180, "elevation": 0`, false),
    (`"azimuth": 180, "elevation": 0, "hole_diameter": 0`, true),
    (`"azimuth": 180, "elevation": 0, "hole_diameter": 1`, false),
  )
  mirrors = parse(
    sample.replace(`"mirrors": [`, `"mirrors": [{"position": [1e2, 0, 0], ` + again + "},")
  ).mirrors
  expect mirrors[0].is_same_as(mirrors[1]) == is_same
}

test "an obstacle that can't be used is refused by its number" with scenarios {
  input = layout_json(
    "10",
    `
      "mirrors": [],
      "obstacles": [
        {"from": [170, 80, 0], "to": [170, 80, 200], "diameter": 12},
        {"min": [40, -30, 20], "max": [120, 30, 10]}
      ]
      `,
  )
  with_tool(() => {
    expect run_command("", input: input) == refused("obstacle 2: min can't be above max")
  })
}

test "a hole that's as wide as its mirror is refused" with scenarios {
  input = layout_json(none, `
    "mirrors": [
      {"position": [150, 0, 0], "azimuth": 180, "elevation": 45, "hole_diameter": 0},
      {"position": [150, 0, 120], "azimuth": 180, "elevation": -45, "hole_diameter": 25.4}
    ]
    `)
  with_tool(() => {
    expect run_command("", input: input)
      == refused("mirror 2: hole_diameter: must be at least 0, and less than the diameter")
  })
}
