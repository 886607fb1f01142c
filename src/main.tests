// The command's input, output and exit codes. Each rule's own examples are with its subject.
import server/scenarios { CommandResult, read_file, run_command }
import ./testing/command { first_hit, periscope, refused }

// Runs the real main on a simulated machine.
pub fn with_tool(scene: fn()) {
  scenarios.run(main, autostart: false, files: [("periscope.json", periscope)], scene)
}

test "a layout is read from a file or from standard input" with scenarios {
  stdout = """
    {first_hit}
    Mirror 2: hit at (150.000, 0.000, 120.000), 0.000 mm off center, incidence 45.000°

    Reflections:  2
    Direction:    (0.000000, 1.000000, 0.000000)
    Image up:     (1.000000, 0.000000, 0.000000)
    Image right:  (0.000000, 0.000000, -1.000000)
    Viewer's up:  (0.000000, 0.000000, 1.000000)
    Mirrored:     no
    Rotation:     90.000° clockwise, looking along the beam
    Astigmatism:  none
    Focus:        at infinity

    """
  with_tool(() => {
    expect run_command("periscope.json") == CommandResult { stdout }
    expect run_command("", input: periscope) == CommandResult { stdout }
  })
}

test "input that can't be used is refused" with scenarios {
  with_tool(() => {
    expect run_command("x") == refused(`"x": no such file or folder`)
    expect run_command("", input: "\{}") == refused("beam: is needed")
    expect run_command("", input: periscope.replace("50}", "-1}"))
      == refused("mirror 1: diameter: must be from 0.001 to 1e9")
    expect run_command("--png") == refused("unknown option --png (see --help)")
    expect run_command("--help").stdout.contains("usage")
  })
}

test "--svg saves three views, even of a miss, and leaves the report alone" with scenarios {
  input = periscope.replace("-45", each("-45", "45"))
  with_tool(() => {
    expect run_command("--svg out.svg", input: input) == run_command("", input: input)

    drawing = read_file("out.svg") else panic("it's saved")
    expect drawing.starts_with("<svg ") and drawing.ends_with("</svg>\n")
    expect [">Top<", ">Front<", ">Side<"].all(title => drawing.count(title) == 1)

    given = layout.parse(input)
    expect drawing == sheet.draw(path.follow(given.beam, given.mirrors), given.mirrors)
  })
}

test "a drawing that can't be saved is an error" with scenarios {
  (arguments, input) = each(("periscope.json --svg x/out.svg", ""), ("--svg x/out.svg", periscope))
  with_tool(() => {
    expect run_command(arguments, input: input) == CommandResult {
      exit_code: 3,
      stderr: "periscope: \"x/out.svg\": no such file or folder\n",
    }
  })
}
