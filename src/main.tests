// These tests run the real main on a simulated machine.
import server/scenarios { CommandResult, read_file, run_command }

const periscope: Str = embed "../examples/periscope.json"

const first_hit = "Mirror 1: hit at (150.000, 0.000, 0.000), 0.000 mm off center, incidence 45.000°"

fn with_tool(scene: fn()) {
  scenarios.run(main, autostart: false, files: [("periscope.json", periscope)], scene)
}

test "a layout is read from a file or from standard input" with scenarios {
  stdout = """
    {first_hit}
    Mirror 2: hit at (150.000, 0.000, 120.000), 0.000 mm off center, incidence 45.000°

    Reflections:  2
    Direction:    (0.000000, 1.000000, 0.000000)
    Image up:     (1.000000, 0.000000, 0.000000)
    Image right:  (0.000000, 0.000000, -1.000000)
    Viewer's up:  (0.000000, 0.000000, 1.000000)
    Mirrored:     no
    Rotation:     90.000° clockwise, looking along the beam
    Astigmatism:  none
    Focus:        at infinity

    """
  with_tool(() => {
    expect run_command("periscope.json") == CommandResult { stdout }
    expect run_command("", input: periscope) == CommandResult { stdout }
  })
}

test "a hit off center is measured along the mirror's face" with scenarios {
  // 3 mm to the side, and 4 mm up on a face that leans at 45°, is the square root of 9 + 32.
  input = periscope.replace("[0, 0, 0]", "[0, 3, 4]")
  with_tool(() => {
    expect run_command("", input: input).stdout.lines()[0]
      == "Mirror 1: hit at (154.000, 3.000, 4.000), 6.403 mm off center, incidence 45.000°"
  })
}

test "a miss names the mirror, and gives no image" with scenarios {
  (before, after, reason) = each(
    ("[150, 0, 120]", "[180, 0, 120]", "the ray passes 5.000 mm outside its rim"),
    ("[150, 0, 120]", "[150, 130, 120]", "the ray passes 158.848 mm outside its rim"),
    ("-45", "45", "the ray strikes its back"),
    ("120", "-120", "it's behind the ray, or edge on to it"),
  )
  with_tool(() => {
    expect run_command("", input: periscope.replace(before, after))
      == CommandResult { exit_code: 1, stdout: "{first_hit}\n\nStopped at mirror 2: {reason}\n" }
  })
}

fn refused(message: Str) -> CommandResult {
  CommandResult { exit_code: 2, stderr: "periscope: {message}\n" }
}

test "input that can't be used is refused" with scenarios {
  with_tool(() => {
    expect run_command("x") == refused(`"x": no such file or folder`)
    expect run_command("", input: "\{}") == refused("beam: is needed")
    expect run_command("", input: periscope.replace("50}", "-1}"))
      == refused("mirror 1: diameter: must be from 0.001 to 1e9")
    expect run_command("--png") == refused("unknown option --png (see --help)")
    expect run_command("--help").stdout.contains("usage")
  })
}

test "--svg saves three views, even of a miss, and leaves the report alone" with scenarios {
  input = periscope.replace("-45", each("-45", "45"))
  with_tool(() => {
    expect run_command("--svg out.svg", input: input) == run_command("", input: input)

    drawing = read_file("out.svg") else panic("it's saved")
    expect drawing.starts_with("<svg ") and drawing.ends_with("</svg>\n")
    expect [">Top<", ">Front<", ">Side<"].all(title => drawing.count(title) == 1)

    given = layout.parse(input)
    expect drawing == sheet.draw(path.follow(given.beam, given.mirrors), given.mirrors)
  })
}

test "the drawing doesn't replace the layout" with scenarios {
  with_tool(() => {
    expect run_command("periscope.json --svg ./periscope.json")
      == refused("--svg would overwrite the layout")
    expect read_file("periscope.json") == periscope
  })
}

test "the drawing doesn't replace a layout that came on standard input" with scenarios {
  with_tool(() => {
    expect run_command("--svg periscope.json", input: periscope)
      == refused("--svg would overwrite the layout")
    expect read_file("periscope.json") == periscope
  })
}

test "a drawing that can't be saved is an error" with scenarios {
  with_tool(() => {
    expect run_command("periscope.json --svg x/out.svg") == CommandResult {
      exit_code: 3,
      stderr: "periscope: \"x/out.svg\": no such file or folder\n",
    }
  })
}

table Offset | text: Str {
  zero       | "0"
  tiny       | "1e-300"
  small      | "-0.0005"
  usual      | "100"
  far        | "1e9"
  far_back   | "-1e9"
}

table Tilt | text: Str {
  level    | "0"
  half     | "45"
  grazing  | "90.000001"
  square   | "90"
  oblique  | "135"
  around   | "180"
  huge     | "1e300"
}

table Shape  | fields: Str {
  flat       | `"diameter": 1e9`
  speck      | `"diameter": 0.001, "radius_of_curvature": 0.0005`
  bowl       | `"diameter": 200, "radius_of_curvature": 100`
  dome       | `"diameter": 1e9, "radius_of_curvature": -5e8`
  shallow    | `"diameter": 1e9, "radius_of_curvature": 1e9`
  shallowest | `"radius_of_curvature": -1e9`
}

data OddMirror { x: Offset, y: Offset, azimuth: Tilt, elevation: Tilt, shape: Shape }

fn OddMirror.json(self) -> Text {
  "\{\"position\": [{@x.text}, {@y.text}, 0], \"azimuth\": {@azimuth.text}, "
    + "\"elevation\": {@elevation.text}, {@shape.fields}}"
}

test "extreme layouts give finite numbers" (odd: [OddMirror; 3]) {
  (beam, _) = periscope.cut_text(`"mirrors"`)
  for count in 0..=3 {
    listed = odd[..count].map(each_mirror => each_mirror.json()).join(",")
    given = layout.parse("{beam}\"mirrors\": [{listed}]}")
    traced = path.follow(given.beam, given.mirrors)
    output = (report.text(traced) + sheet.draw(traced, given.mirrors)).replace("at infinity", "")
    expect not output.lower_ascii().contains("nan") and not output.lower_ascii().contains("inf")
  }
}
