// These tests run the real main on a simulated machine.
import server/scenarios { CommandResult, read_file, run_command }
import ./testing/command { among_obstacles, cassegrain, first_hit, layout_json, periscope, refused }

pub fn with_tool(scene: fn()) {
  scenarios.run(main, autostart: false, files: [("periscope.json", periscope)], scene)
}

test "a layout is read from a file or from standard input" with scenarios {
  stdout = """
    {first_hit}
    Mirror 2: hit at (150.000, 0.000, 120.000), 0.000 mm off center, incidence 45.000°

    Reflections:  2
    Direction:    (0.000000, 1.000000, 0.000000)
    Image up:     (1.000000, 0.000000, 0.000000)
    Image right:  (0.000000, 0.000000, -1.000000)
    Viewer's up:  (0.000000, 0.000000, 1.000000)
    Mirrored:     no
    Rotation:     90.000° clockwise, looking along the beam
    Astigmatism:  none
    Focus:        at infinity

    """
  with_tool(() => {
    expect run_command("periscope.json") == CommandResult { stdout }
    expect run_command("", input: periscope) == CommandResult { stdout }
  })
}

test "a hit off center is measured along the mirror's face" with scenarios {
  // 3 mm to the side, and 4 mm up on a face that leans at 45°, is the square root of 9 + 32.
  input = periscope.replace("[0, 0, 0]", "[0, 3, 4]")
  with_tool(() => {
    expect run_command("", input: input).stdout.lines()[0]
      == "Mirror 1: hit at (154.000, 3.000, 4.000), 6.403 mm off center, incidence 45.000°"
  })
}

test "a miss names the mirror, and gives no image" with scenarios {
  (before, after, reason) = each(
    ("[150, 0, 120]", "[180, 0, 120]", "the ray passes 5.000 mm outside its rim"),
    ("[150, 0, 120]", "[150, 130, 120]", "the ray passes 158.848 mm outside its rim"),
    ("-45", "45", "the ray strikes its back"),
    ("120", "-120", "it's behind the ray, or edge on to it"),
  )
  with_tool(() => {
    expect run_command("", input: periscope.replace(before, after))
      == CommandResult { exit_code: 1, stdout: "{first_hit}\n\nStopped at mirror 2: {reason}\n" }
  })
}

test "input that can't be used is refused" with scenarios {
  with_tool(() => {
    expect run_command("x") == refused(`"x": no such file or folder`)
    expect run_command("", input: "\{}") == refused("beam: is needed")
    expect run_command("", input: periscope.replace("50}", "-1}"))
      == refused("mirror 1: diameter: must be from 0.001 to 1e9")
    expect run_command("--png") == refused("unknown option --png (see --help)")
    expect run_command("--help").stdout.contains("usage")
  })
}

test "--svg saves three views, even of a miss, and leaves the report alone" with scenarios {
  input = periscope.replace("-45", each("-45", "45"))
  with_tool(() => {
    expect run_command("--svg out.svg", input: input) == run_command("", input: input)

    drawing = read_file("out.svg") else panic("it's saved")
    expect drawing.starts_with("<svg ") and drawing.ends_with("</svg>\n")
    expect [">Top<", ">Front<", ">Side<"].all(title => drawing.count(title) == 1)

    given = layout.parse(input)
    expect drawing == sheet.draw(path.follow(given.beam, given.mirrors), given.mirrors)
  })
}

test "a drawing that can't be saved is an error" with scenarios {
  (arguments, input) = each(("periscope.json --svg x/out.svg", ""), ("--svg x/out.svg", periscope))
  with_tool(() => {
    expect run_command(arguments, input: input) == CommandResult {
      exit_code: 3,
      stderr: "periscope: \"x/out.svg\": no such file or folder\n",
    }
  })
}

test "the drawing gives the report's verdict, and none after a miss" with scenarios {
  (before, after, exit_code, verdict) = each(
    ("170", "170", 0, "Clearance: clear"),
    ("170", "160", 4, "Clearance: fails"),
    ("-45", "45", 1, ""),
  )
  input = among_obstacles.replace(before, after)
  with_tool(() => {
    ran = run_command("--svg out.svg", input: input)
    expect ran == run_command("", input: input) and Int(ran.exit_code) == exit_code

    drawing = read_file("out.svg") else panic("it's saved")
    expect drawing.split_in(ascii_set("<>"))
        .filter(words => words.starts_with("Clearance"))
        .join("")
      == verdict
    expect drawing.count(">O1<") == 3 and drawing.count(">O2<") == 3
    expect drawing.count("class='blocked'") == if exit_code == 4 { 3 } else { 0 }
    expect drawing.contains(">blocked, clipped or too wide<") == (exit_code != 1)
    expect drawing.contains(".blocked \{")
  })
}

test "a beam comes in through a fold's hole, if that's wide enough" with scenarios {
  (hole, exit_code, first_leg, verdict) = each(
    ("20", u8(0), "gap 5.071 mm to mirror 4", "clear"),
    ("5", u8(4), "gap -0.232 mm to mirror 4, blocked", "fails"),
  )
  input = layout_json(
    "4",
    `
      "mirrors": [
        {"position": [200, 0, 0], "azimuth": 180, "elevation": 45},
        {"position": [200, 0, 100], "azimuth": 180, "elevation": -45},
        {"position": [118, 0, 100], "azimuth": 0, "elevation": -45},
        {"position": [100, 0, 0], "azimuth": 0, "elevation": 45, "diameter": 60, "hole_diameter": ?}
      ]
      `,
  ).replace("?", hole)
  stdout = """
    Mirror 1: hit at (200.000, 0.000, 0.000), 0.000 mm off center, incidence 45.000°
    Mirror 2: hit at (200.000, 0.000, 100.000), 0.000 mm off center, incidence 45.000°
    Mirror 3: hit at (118.000, 0.000, 100.000), 0.000 mm off center, incidence 45.000°
    Mirror 4: hit at (118.000, 0.000, -18.000), 25.456 mm off center, incidence 45.000°

    Reflections:  4
    Direction:    (1.000000, 0.000000, 0.000000)
    Image up:     (0.000000, 0.000000, 1.000000)
    Image right:  (0.000000, -1.000000, 0.000000)
    Viewer's up:  (0.000000, 0.000000, 1.000000)
    Mirrored:     no
    Rotation:     0.000° clockwise, looking along the beam
    Astigmatism:  none
    Focus:        at infinity

    Leg 1: {first_leg}
    Rim 1: beam 4.000 mm wide, margin 9.872 mm
    Leg 2: gap 71.570 mm to mirror 3
    Rim 2: beam 4.000 mm wide, margin 9.872 mm
    Leg 3: gap 86.006 mm to mirror 4
    Rim 3: beam 4.000 mm wide, margin 9.872 mm
    Leg 4: gap 71.020 mm to mirror 1
    Rim 4: beam 4.000 mm wide, margin 1.716 mm
    Leg 5: gap 7.020 mm to mirror 1
    Clearance:    {verdict}

    """
  with_tool(() => {
    expect run_command("--svg out.svg", input: input) == CommandResult { exit_code, stdout }
  })
}

test "a Cassegrain's beam leaves through its first mirror" with scenarios {
  stdout = """
    Mirror 1: hit at (199.500, 20.000, 0.000), 20.000 mm off center, incidence 2.866°
      focal length 199.750 mm tangential, 200.250 mm sagittal, adds 0.012516 D of astigmatism
    Mirror 2: hit at (49.876, 4.981, 0.000), 4.981 mm off center, incidence 2.877°
      focal length -49.937 mm tangential, -50.063 mm sagittal, adds 0.050440 D of astigmatism

    Reflections:  2
    Direction:    (1.000000, -0.000376, 0.000000)
    Image up:     (0.000000, 0.000000, 1.000000)
    Image right:  (-0.000376, -1.000000, 0.000000)
    Viewer's up:  (0.000000, 0.000000, 1.000000)
    Mirrored:     no
    Rotation:     0.000° clockwise, looking along the beam
    Caution:      this is the carried frame; curved mirrors can turn or flip the picture
    Astigmatism:  8877.797 mm between the foci, 0.152859 D at the last mirror
    Line focus:   4380.531 mm after the last mirror, lying 0.000° clockwise
    Line focus:   13258.328 mm after the last mirror, lying 90.000° clockwise

    Leg 1: gap 8.000 mm to mirror 2
    Rim 1: beam 8.000 mm wide, margin 3.000 mm
    Leg 2: nothing to clear
    Rim 2: beam 1.992 mm wide, margin 2.045 mm
    Leg 3: gap 3.090 mm to mirror 1
    Clearance:    clear

    """
  with_tool(() => {
    expect run_command("", input: cassegrain) == CommandResult { stdout }
  })
}

test "a ray that's aimed at a hole misses, from the front or the back" with scenarios {
  (mirrors, before) = each(
    (
      `
        {"position": [150, 0, 0], "azimuth": 180, "elevation": 45, "diameter": 50},
        {"position": [150, 3, 120], "azimuth": 180, "elevation": -45, "diameter": 50,
         "hole_diameter": 8}
        `,
      "{first_hit}\n\nStopped at mirror 2",
    ),
    (
      `{"position": [100, 0, 0], "azimuth": 0, "elevation": 30, "hole_diameter": 3}`,
      "Stopped at mirror 1",
    ),
  )
  with_tool(() => {
    expect run_command("", input: layout_json(none, "\"mirrors\": [{mirrors}]"))
      == CommandResult { exit_code: 1, stdout: "{before}: the ray passes through its hole\n" }
  })
}

test "a ray on a hole's rim is reflected, and the hole doesn't turn the check on" with scenarios {
  input = layout_json(none, `
    "mirrors": [{"position": [100, 5, 0], "azimuth": 180, "elevation": 0, "hole_diameter": 10}]
    `)
  stdout = """
    Mirror 1: hit at (100.000, 0.000, 0.000), 5.000 mm off center, incidence 0.000°

    Reflections:  1
    Direction:    (-1.000000, 0.000000, 0.000000)
    Image up:     (0.000000, 0.000000, 1.000000)
    Image right:  (0.000000, -1.000000, 0.000000)
    Viewer's up:  (0.000000, 0.000000, 1.000000)
    Mirrored:     yes
    Rotation:     0.000° clockwise, looking along the beam
    Astigmatism:  none
    Focus:        at infinity

    """
  with_tool(() => {
    expect run_command("", input: input) == CommandResult { stdout }
  })
}

test "a relay that turns the picture over gets a caution, in the drawing too" with scenarios {
  input = layout_json(none, `
    "mirrors": [
      {"position": [200, 0, 0], "azimuth": 180, "elevation": 0, "radius_of_curvature": 200},
      {"position": [0, 0, 0], "azimuth": 0, "elevation": 0, "radius_of_curvature": 200}
    ]
    `)
  stdout = """
    Mirror 1: hit at (200.000, 0.000, 0.000), 0.000 mm off center, incidence 0.000°
      focal length 100.000 mm tangential, 100.000 mm sagittal, adds 0.000000 D of astigmatism
    Mirror 2: hit at (0.000, 0.000, 0.000), 0.000 mm off center, incidence 0.000°
      focal length 100.000 mm tangential, 100.000 mm sagittal, adds 0.000000 D of astigmatism

    Reflections:  2
    Direction:    (1.000000, 0.000000, 0.000000)
    Image up:     (0.000000, 0.000000, 1.000000)
    Image right:  (0.000000, -1.000000, 0.000000)
    Viewer's up:  (0.000000, 0.000000, 1.000000)
    Mirrored:     no
    Rotation:     0.000° clockwise, looking along the beam
    Caution:      this is the carried frame; curved mirrors can turn or flip the picture
    Astigmatism:  none
    Focus:        at infinity

    """
  with_tool(() => {
    expect run_command("--svg out.svg", input: input) == CommandResult { stdout }
    expect read_file("out.svg")?.contains(">Caution: ") == true
  })
}

test "a left-handed beam that's turned by almost -180° reads 180°, unmirrored" with scenarios {
  input = periscope.replace("[0, -1, 0]", "[0, 1, 0]").replace("90", "-179.9999")
  stdout = """
    {first_hit}
    Mirror 2: hit at (150.000, 0.000, 120.000), 0.000 mm off center, incidence 45.000°

    Reflections:  2
    Direction:    (-1.000000, -0.000002, 0.000000)
    Image up:     (0.000000, -0.000002, -1.000000)
    Image right:  (-0.000002, 1.000000, -0.000002)
    Viewer's up:  (0.000000, 0.000000, 1.000000)
    Mirrored:     no
    Rotation:     180.000° clockwise, looking along the beam
    Astigmatism:  none
    Focus:        at infinity

    """
  with_tool(() => {
    expect run_command("", input: input) == CommandResult { stdout }
  })
}
