// Whole reports of layouts with a drilled mirror. A hole's margin is tested in footprint.tests.
import server/scenarios { CommandResult, run_command }
import ./main { with_tool }
import ./testing/command { cassegrain, first_hit, layout_json }

test "a ray that's aimed at a hole misses, from the front or the back" with scenarios {
  (mirrors, before) = each(
    (
      `
        {"position": [150, 0, 0], "azimuth": 180, "elevation": 45, "diameter": 50},
        {"position": [150, 3, 120], "azimuth": 180, "elevation": -45, "diameter": 50,
         "hole_diameter": 8}
        `,
      "{first_hit}\n\nStopped at mirror 2",
    ),
    (
      `{"position": [100, 0, 0], "azimuth": 0, "elevation": 30, "hole_diameter": 3}`,
      "Stopped at mirror 1",
    ),
  )
  with_tool(() => {
    expect run_command("", input: layout_json(none, "\"mirrors\": [{mirrors}]"))
      == CommandResult { exit_code: 1, stdout: "{before}: the ray passes through its hole\n" }
  })
}

test "a ray on a hole's rim is reflected, and the hole doesn't turn the check on" with scenarios {
  input = layout_json(none, `
    "mirrors": [{"position": [100, 5, 0], "azimuth": 180, "elevation": 0, "hole_diameter": 10}]
    `)
  stdout = """
    Mirror 1: hit at (100.000, 0.000, 0.000), 5.000 mm off center, incidence 0.000°

    Reflections:  1
    Direction:    (-1.000000, 0.000000, 0.000000)
    Image up:     (0.000000, 0.000000, 1.000000)
    Image right:  (0.000000, -1.000000, 0.000000)
    Viewer's up:  (0.000000, 0.000000, 1.000000)
    Mirrored:     yes
    Rotation:     0.000° clockwise, looking along the beam
    Astigmatism:  none
    Focus:        at infinity

    """
  with_tool(() => {
    expect run_command("", input: input) == CommandResult { stdout }
  })
}

test "a beam comes in through a fold's hole, if that's wide enough" with scenarios {
  (hole, exit_code, first_leg, verdict) = each(
    ("20", u8(0), "gap 5.071 mm to mirror 4", "clear"),
    ("5", u8(4), "gap -0.232 mm to mirror 4, blocked", "fails"),
  )
  input = layout_json(
    "4",
    `
      "mirrors": [
        {"position": [200, 0, 0], "azimuth": 180, "elevation": 45},
        {"position": [200, 0, 100], "azimuth": 180, "elevation": -45},
        {"position": [118, 0, 100], "azimuth": 0, "elevation": -45},
        {"position": [100, 0, 0], "azimuth": 0, "elevation": 45, "diameter": 60, "hole_diameter": ?}
      ]
      `,
  ).replace("?", hole)
  stdout = """
    Mirror 1: hit at (200.000, 0.000, 0.000), 0.000 mm off center, incidence 45.000°
    Mirror 2: hit at (200.000, 0.000, 100.000), 0.000 mm off center, incidence 45.000°
    Mirror 3: hit at (118.000, 0.000, 100.000), 0.000 mm off center, incidence 45.000°
    Mirror 4: hit at (118.000, 0.000, -18.000), 25.456 mm off center, incidence 45.000°

    Reflections:  4
    Direction:    (1.000000, 0.000000, 0.000000)
    Image up:     (0.000000, 0.000000, 1.000000)
    Image right:  (0.000000, -1.000000, 0.000000)
    Viewer's up:  (0.000000, 0.000000, 1.000000)
    Mirrored:     no
    Rotation:     0.000° clockwise, looking along the beam
    Astigmatism:  none
    Focus:        at infinity

    Leg 1: {first_leg}
    Rim 1: beam 4.000 mm wide, margin 9.872 mm
    Leg 2: gap 71.570 mm to mirror 3
    Rim 2: beam 4.000 mm wide, margin 9.872 mm
    Leg 3: gap 86.006 mm to mirror 4
    Rim 3: beam 4.000 mm wide, margin 9.872 mm
    Leg 4: gap 71.020 mm to mirror 1
    Rim 4: beam 4.000 mm wide, margin 1.716 mm
    Leg 5: gap 7.020 mm to mirror 1
    Clearance:    {verdict}

    """
  with_tool(() => {
    expect run_command("--svg out.svg", input: input) == CommandResult { exit_code, stdout }
  })
}

test "a Cassegrain's beam leaves through its first mirror" with scenarios {
  stdout = """
    Mirror 1: hit at (199.500, 20.000, 0.000), 20.000 mm off center, incidence 2.866°
      focal length 199.750 mm tangential, 200.250 mm sagittal, adds 0.012516 D of astigmatism
    Mirror 2: hit at (49.876, 4.981, 0.000), 4.981 mm off center, incidence 2.877°
      focal length -49.937 mm tangential, -50.063 mm sagittal, adds 0.050440 D of astigmatism

    Reflections:  2
    Direction:    (1.000000, -0.000376, 0.000000)
    Image up:     (0.000000, 0.000000, 1.000000)
    Image right:  (-0.000376, -1.000000, 0.000000)
    Viewer's up:  (0.000000, 0.000000, 1.000000)
    Mirrored:     no
    Rotation:     0.000° clockwise, looking along the beam
    Caution:      this is the carried frame; curved mirrors can turn or flip the picture
    Astigmatism:  8877.797 mm between the foci, 0.152859 D at the last mirror
    Line focus:   4380.531 mm after the last mirror, lying 0.000° clockwise
    Line focus:   13258.328 mm after the last mirror, lying 90.000° clockwise

    Leg 1: gap 8.000 mm to mirror 2
    Rim 1: beam 8.000 mm wide, margin 3.000 mm
    Leg 2: nothing to clear
    Rim 2: beam 1.992 mm wide, margin 2.045 mm
    Leg 3: gap 3.090 mm to mirror 1
    Clearance:    clear

    """
  with_tool(() => {
    expect run_command("", input: cassegrain) == CommandResult { stdout }
  })
}
