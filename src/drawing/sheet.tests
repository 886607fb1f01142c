import random
import vectors { vec3 }
import server/scenarios { CommandResult, read_file, run_command }
import ../frame
import ../main { with_tool }
import ../report
import ../testing/builders { entering, is_near, mirrors_for, up_and_over }
import ../testing/command { among_obstacles, layout_json }
import ../testing/generators { any_folds }
import ../testing/real_rays { real_ray }
import ../testing/svg_readers { text_of }

test "each view is under its own title, with the top above the front and the side beside it" {
  (view, title, corner) = each(
    (View.top, "Top", "10.0,10.0"),
    (View.front, "Front", "10.0,400.0"),
    (View.side, "Side", "520.0,400.0"),
  )
  mirrors = up_and_over()
  traced = path.follow(entering(), mirrors)
  drawing = draw(traced, mirrors)
  panel_text = drawing.split_text("<g class='view' ")
      .first_where(text => text.contains(">{title}<"))
    else panic("it has a panel")

  shapes = text_of(views.draw(Scene.new(traced, mirrors), view))
  expect panel_text.starts_with("transform='translate({corner})'") and panel_text.contains(shapes)
}

test "only a sheet with a hole has the holes' style, and it shows the hole in each view" {
  var mirrors = up_and_over()
  expect not draw(path.follow(entering(), mirrors), mirrors).contains("hole")

  mirrors[1].hole_diameter = 10.0
  drawing = draw(path.follow(entering(), mirrors), mirrors)
  expect drawing.contains(".hole \{") and drawing.count("class='hole'") == 3
  expect drawing.contains(">Missed: the ray passes through its hole<")
}

test "real rays show the picture as it's given, or both outputs have a caution" (seed: u64) {
  var rng = random.new(seed)
  mirrors = mirrors_for(any_folds(edit rng))
  traced = path.follow(entering(), mirrors)
  cautions = [report.text(traced), draw(traced, mirrors)].map(output => output.count("Caution:"))

  carried = traced.leaving.frame
  is_as_given = [(vec3(0.0, 0.0, 1.0), carried.up), (vec3(0.0, -1.0, 0.0), carried.right)].all(
    ((start, given)) => {
      ray = real_ray(start, mirrors)
      on_screen = ray.at + ray.heading * 1000.0 - traced.leaving.position
      is_near(frame.across(on_screen, carried.forward), given)
    }
  )
  expect cautions == if is_as_given { [0, 0] } else { [1, 1] }
}

test "a beam that's lost after a curved mirror gets no caution" {
  var mirrors = up_and_over()
  mirrors[0].curvature = 0.001
  mirrors[1].hole_diameter = 10.0
  traced = path.follow(entering(), mirrors)
  expect traced.hits.size == 1
  expect not (report.text(traced) + draw(traced, mirrors)).contains("Caution")
}

test "a relay that turns the picture over gets a caution, in the drawing too" with scenarios {
  input = layout_json(none, `
    "mirrors": [
      {"position": [200, 0, 0], "azimuth": 180, "elevation": 0, "radius_of_curvature": 200},
      {"position": [0, 0, 0], "azimuth": 0, "elevation": 0, "radius_of_curvature": 200}
    ]
    `)
  stdout = """
    Mirror 1: hit at (200.000, 0.000, 0.000), 0.000 mm off center, incidence 0.000°
      focal length 100.000 mm tangential, 100.000 mm sagittal, adds 0.000000 D of astigmatism
    Mirror 2: hit at (0.000, 0.000, 0.000), 0.000 mm off center, incidence 0.000°
      focal length 100.000 mm tangential, 100.000 mm sagittal, adds 0.000000 D of astigmatism

    Reflections:  2
    Direction:    (1.000000, 0.000000, 0.000000)
    Image up:     (0.000000, 0.000000, 1.000000)
    Image right:  (0.000000, -1.000000, 0.000000)
    Viewer's up:  (0.000000, 0.000000, 1.000000)
    Mirrored:     no
    Rotation:     0.000° clockwise, looking along the beam
    Caution:      this is the carried frame; curved mirrors can turn or flip the picture
    Astigmatism:  none
    Focus:        at infinity

    """
  with_tool(() => {
    expect run_command("--svg out.svg", input: input) == CommandResult { stdout }
    expect read_file("out.svg")?.contains(">Caution: ") == true
  })
}

test "the drawing gives the report's verdict, and none after a miss" with scenarios {
  (before, after, exit_code, verdict) = each(
    ("170", "170", 0, "Clearance: clear"),
    ("170", "160", 4, "Clearance: fails"),
    ("-45", "45", 1, ""),
  )
  input = among_obstacles.replace(before, after)
  with_tool(() => {
    ran = run_command("--svg out.svg", input: input)
    expect ran == run_command("", input: input) and Int(ran.exit_code) == exit_code

    drawing = read_file("out.svg") else panic("it's saved")
    expect drawing.split_in(ascii_set("<>"))
        .filter(words => words.starts_with("Clearance"))
        .join("")
      == verdict
    expect drawing.count(">O1<") == 3 and drawing.count(">O2<") == 3
    expect drawing.count("class='blocked'") == if exit_code == 4 { 3 } else { 0 }
    expect drawing.contains(">blocked, clipped or too wide<") == (exit_code != 1)
    expect drawing.contains(".blocked \{")
  })
}
