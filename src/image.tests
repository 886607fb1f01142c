import vectors { vec3 }
import server/scenarios { CommandResult, run_command }
import ./main { with_tool }
import ./path { Beam }
import ./testing/builders { Fold, along_x, entering, fold, is_near, mirrors_for, toward, trace_of }
import ./testing/command { first_hit, periscope }
import ./testing/generators { Heading, flat_folds }

fn seen(folds: [Fold]) -> (F64, Bool) {
  image = seen_after(trace_of(folds)) else panic("aimed mirrors are hit")
  (image.rotation.degrees(), image.is_mirrored)
}

const upward = fold(0.0, 0.0, 1.0)

expect seen([]) == (0.0, false)

test "a fold on the table only mirrors the image" {
  expect seen([fold(each(-1.0, 0.0, 1.0), each(1.0, -1.0), 0.0)]) == (0.0, true)
  expect seen([fold(-1.0, 0.0, 0.0)]) == (0.0, true)
}

test "a periscope rotates the image as far as its top is swiveled" {
  swivel = each(0.0, 30.0, 90.0, -90.0, -135.0, 179.5, 180.0)
  out = space.direction_from_degrees(swivel)
  expect seen([upward, fold(out.x, out.y, 0.0)]) == (swivel, false)
}

test "a rotation that rounds to -180 is reported as 180" {
  out = space.direction_from_degrees(-179.9999)
  expect seen([upward, fold(out.x, out.y, 0.0)]) == (180.0, false)
}

test "a K mirror rotates the image by twice its own roll" {
  roll = each(0.0, 10.0, 45.0, -70.0, 90.0)
  arm = space.direction_from_degrees(roll)  // From z toward y, which is counterclockwise.
  folds = [fold(0.5, arm.y, arm.x), fold(0.5, -arm.y, -arm.x), fold(1.0, 0.0, 0.0)]
  expected = if roll >= 0.0 { 180.0 - 2.0 * roll } else { -180.0 - 2.0 * roll }
  expect seen(folds) == (expected, true)
}

test "a beam that leaves straight up or down is upside down, even if it's slightly off" {
  expect seen([fold(0.0, each(0.0, 1e-7, -1e-7), each(1.0, -1.0))]) == (180.0, true)
}

test "the viewer tips their head only within a degree of the vertical" {
  nearly = viewer_of(along_x(), trace_of([fold(0.0, 0.017, 1.0)]).leaving.frame)
  expect is_near(nearly.up, vec3(-1.0, 0.0, 0.0))

  leaning = viewer_of(along_x(), trace_of([fold(0.0, 0.018, 1.0)]).leaving.frame)
  expect is_near(leaning.up, toward(0.0, -1.0, 0.018))
}

test "the vertical is the entering up, and not z" {
  on_its_side = Frame.squared(toward(0.0, 0.0, 1.0), toward(0.0, 1.0, 0.0), is_right_handed: true)
  sign = each(1.0, -1.0)
  leaving = Frame.squared(toward(0.01, sign, 0.0), toward(0.0, 0.0, 1.0), is_right_handed: true)
  expect is_near(viewer_of(on_its_side, leaving).up, vec3(0.0, 0.0, -sign))
  expect is_near(viewer_of(on_its_side, along_x()).up, vec3(0.0, 1.0, 0.0))
}

test "which hand the entering frame has doesn't change the image" (headings: List<Heading>) {
  folds = flat_folds(headings)
  left_handed = Frame.squared(along_x().forward, along_x().up, is_right_handed: false)
  traced = path.follow(Beam { ..entering(), frame: left_handed }, mirrors_for(folds))
  expect seen_after(traced) == seen_after(trace_of(folds))
}

test "a ray that enters above the center leaves where the rotation says" (headings: List<Heading>) {
  folds = flat_folds(headings)
  central = trace_of(folds)
  image = seen_after(central) else panic("aimed mirrors are hit")

  above = path.follow(Beam { ..entering(), position: vec3(0.0, 0.0, 1.0) }, mirrors_for(folds))
  offset = frame.across(above.leaving.position - central.leaving.position, image.viewer.forward)
  turn = space.direction_from_degrees(image.rotation.degrees())
  expect is_near(offset, image.viewer.up * turn.x + image.viewer.right * turn.y, 1e-5)
}

test "a left-handed beam that's turned by almost -180° reads 180°, unmirrored" with scenarios {
  input = periscope.replace("[0, -1, 0]", "[0, 1, 0]").replace("90", "-179.9999")
  stdout = """
    {first_hit}
    Mirror 2: hit at (150.000, 0.000, 120.000), 0.000 mm off center, incidence 45.000°

    Reflections:  2
    Direction:    (-1.000000, -0.000002, 0.000000)
    Image up:     (0.000000, -0.000002, -1.000000)
    Image right:  (-0.000002, 1.000000, -0.000002)
    Viewer's up:  (0.000000, 0.000000, 1.000000)
    Mirrored:     no
    Rotation:     180.000° clockwise, looking along the beam
    Astigmatism:  none
    Focus:        at infinity

    """
  with_tool(() => {
    expect run_command("", input: input) == CommandResult { stdout }
  })
}
