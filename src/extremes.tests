// Layouts at the limits of every number, from the JSON through to the report and the drawing.
import ./clearance { Outcome }
import ./drawing/sheet
import ./layout
import ./path
import ./report
import ./testing/command { layout_json }

table Offset | text: Str {
  zero       | "0"
  tiny       | "1e-300"
  small      | "-0.0005"
  usual      | "100"
  far        | "1e9"
  far_back   | "-1e9"
}

table Tilt | text: Str {
  level    | "0"
  half     | "45"
  grazing  | "90.000001"
  square   | "90"
  oblique  | "135"
  around   | "180"
  huge     | "1e300"
}

table Shape  | fields: Str {
  flat       | `"diameter": 1e9`
  speck      | `"diameter": 0.001, "radius_of_curvature": 0.0005`
  bowl       | `"diameter": 200, "radius_of_curvature": 100`
  dome       | `"diameter": 1e9, "radius_of_curvature": -5e8`
  shallow    | `"diameter": 1e9, "radius_of_curvature": 1e9`
  shallowest | `"radius_of_curvature": -1e9`
  pinhole    | `"diameter": 1e9, "hole_diameter": 1e-320`
  ring       | `"diameter": 1e9, "hole_diameter": 200`
  hoop       | `"diameter": 200, "radius_of_curvature": 100, "hole_diameter": 199.99999999999997`
  open_dome  | `"diameter": 1e9, "radius_of_curvature": -5e8, "hole_diameter": 0.001`
}

data OddMirror { x: Offset, y: Offset, azimuth: Tilt, elevation: Tilt, shape: Shape }

fn OddMirror.json(self) -> Text {
  "\{\"position\": [{@x.text}, {@y.text}, 0], \"azimuth\": {@azimuth.text}, "
    + "\"elevation\": {@elevation.text}, {@shape.fields}}"
}

table Length | text: Str {
  zero       | "0"
  tiny       | "1e-320"
  usual      | "10"
  most       | "1e9"
}

data OddCheck { diameter: Length, exit_length: Length, rod: Length, from: Offset, to: Offset }

fn OddCheck.fields(self) -> Text {
  (from, to) = (@from.text, @to.text)
  """
    "exit_length": {@exit_length.text},
    "obstacles": [
      \{"from": [{from}, 0, {to}], "to": [{to}, {from}, 0], "diameter": {@rod.text}},
      \{"min": [{from}, -1e9, {to}], "max": [1e9, {from}, {to}]}
    ]
    """
}

fn expect_finite(input: Str, asks_for_check: Bool) {
  given = layout.parse(input)
  expect (given.setup is not none) == asks_for_check

  traced = path.follow(given.beam, given.mirrors)
  outcome = Outcome.of(traced, given.setup)
  output = report.text(traced, outcome) + sheet.draw(traced, given.mirrors, outcome)
  words = output.replace("at infinity", "").lower_ascii()
  expect not words.contains("nan") and not words.contains("inf")
  expect output.count("Clearance:") == if asks_for_check and traced.stop is none { 2 } else { 0 }
}

test "extreme layouts give finite numbers, and a verdict just if they ask and get through" (
  odd: [OddMirror; 3],
  check: OddCheck,
) {
  for count in 0..=3 {
    listed = odd[..count].map(each_mirror => each_mirror.json()).join(",")
    mirrors = "\"mirrors\": [{listed}]"
    expect_finite(layout_json(none, mirrors), asks_for_check: false)
    expect_finite(
      layout_json(check.diameter.text, "{mirrors}, {check.fields()}"),
      asks_for_check: true,
    )
  }
}
