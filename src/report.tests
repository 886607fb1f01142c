import random { Rng }
import server/scenarios { CommandResult, run_command }
import ./clearance { Setup }
import ./image { Rotation }
import ./layout
import ./main { with_tool }
import ./testing/builders { Fold, box, fold, root_two, setup_with, trace_of }
import ./testing/command { first_hit, periscope }
import ./testing/generators { Heading, any_direction, any_folds, between, flat_folds }

expect fixed(each(-0.0, -0.0004, 0.0004), 3) == "0.000"
expect fixed(-0.0006, 3) == "-0.001"

test "a rotation prints inside its range" {
  (millidegrees, printed) =
    each((-180_000, "180.000"), (180_000, "180.000"), (-179_999, "-179.999"))
  expect fixed(Rotation.of_millidegrees(millidegrees).degrees(), 3) == printed
}

test "every rotation prints as exactly its thousandths of a degree" {
  for millidegrees in -179_999..=180_000 {
    printed = fixed(Rotation.of_millidegrees(millidegrees).degrees(), 3)
    expect printed.replace(".", "").to_int() == millidegrees
  }
}

test "the report says mirrored just when the reflections are odd" (headings: List<Heading>) {
  report = text(trace_of(flat_folds(headings)))
  reflections = report.count(": hit at ")
  expect report.contains("Reflections:  {reflections}\n")
  expect report.contains(
    if reflections % 2 == 1 { "Mirrored:     yes\n" } else { "Mirrored:     no\n" }
  )
}

test "a curved mirror at an angle reports its own astigmatism, and the beam's" {
  report = text(trace_of([fold(0.0, 1.0, 0.0, 0.001)]))
  expect report.lines()[1]
    == "  focal length 353.553 mm tangential, 707.107 mm sagittal, adds 1.414214 D of astigmatism"
  expect report.lines().last_items(3) == [
    "Astigmatism:  353.553 mm between the foci, 1.414214 D at the last mirror",
    "Line focus:   353.553 mm after the last mirror, lying 0.000° clockwise",
    "Line focus:   707.107 mm after the last mirror, lying 90.000° clockwise",
  ]
}

test "the line foci turn with the image" {
  report = text(trace_of([fold(0.0, 0.0, 1.0, -0.001), fold(3.0.sqrt(), 1.0, 0.0)]))
  expect report.lines().last_items(5) == [
    "Rotation:     30.000° clockwise, looking along the beam",
    "Caution:      this is the carried frame; curved mirrors can turn or flip the picture",
    "Astigmatism:  353.553 mm between the foci, 0.965819 D at the last mirror",
    "Line focus:   807.107 mm behind the last mirror (virtual), lying 30.000° clockwise",
    "Line focus:   453.553 mm behind the last mirror (virtual), lying -60.000° clockwise",
  ]
}

test "a beam with one focus has no astigmatism" {
  expect text(trace_of([fold(-1.0, 0.0, 0.0, 0.001)]))
    .ends_with("Astigmatism:  none\nFocus:        500.000 mm after the last mirror\n")
}

test "with one focus on the last mirror and one at infinity, neither measure is finite" {
  first = fold(0.0, 1.0, 0.0, 1.0 / (200.0 * root_two))
  second = fold(1.0, 0.0, 0.0, 1.0 / (200.0 * root_two), distance: 200.0)
  last = fold(0.0, 0.0, 1.0, distance: 0.0001)
  expect text(trace_of([first, second, last])).lines().last_items(3) == [
    "Astigmatism:  unbounded",
    "Line focus:   0.000 mm after the last mirror, lying 90.000° clockwise",
    "Line focus:   at infinity, lying 0.000° clockwise",
  ]
}

test "a layout with no mirrors has no blank line above its image" {
  expect text(trace_of([])).starts_with("Reflections:  0\n")
}

fn checked_text(folds: [Fold], setup: Setup) -> Text {
  traced = trace_of(folds)
  text(traced, Outcome.of(traced, setup))
}

test "the check only adds to the report, and ends it with the verdict" (seed: u64) {
  var rng = random.new(seed)
  folds = any_folds(edit rng)
  across_beam = box([10.0, -1.0, -1.0], [20.0, 1.0, 1.0])
  report = checked_text(folds, setup_with(between(edit rng, 0.0, 50.0), [across_beam]))
  expect report.starts_with(text(trace_of(folds)) + "\nLeg 1: gap ")
  expect report.ends_with("\nClearance:    fails\n")
}

test "a gap or a margin just below zero has no sign" {
  grazed = box([10.0, 12.7, -1.0], [20.0, 13.0, 1.0])
  expect checked_text([fold(-1.0, 0.0, 0.0)], setup_with(25.4002, [grazed], 0.0))
      .lines()
      .last_items(4)
    == [
      "Leg 1: gap 0.000 mm to obstacle 1, blocked",
      "Rim 1: beam 25.400 mm wide, margin 0.000 mm",
      "Leg 2: gap 68.302 mm to obstacle 1",
      "Clearance:    fails",
    ]
}

test "a leg that's too wide replaces all that comes after it" {
  folds = [fold(-1.0, 0.0, 0.0, -0.05), fold(1.0, 0.0, 0.0, distance: 1e9), fold(0.0, 1.0, 0.0)]
  expect checked_text(folds, setup_with(20.0)).lines().last_items(3)
    == ["Rim 1: beam 20.000 mm wide, margin 2.700 mm", "Leg 2: too wide", "Clearance:    fails"]
}

// The model starts from the answer. It picks each point of contact and the normal there, and then
// writes a layout whose mirrors fit them, so it needs none of the program's geometry.
data PlainBeam { at: Vector, forward: Vector, up: Vector, right: Vector }
data Line { label: Text, numbers: List<F64>, places: Int = 3 }

fn unit(v: Vector) -> Vector { v / v.length() }
fn parts(v: Vector) -> List<F64> { [v.x, v.y, v.z] }

fn either_sign(edit rng: Rng) -> F64 {
  if rng.below(2) == 0 { 1.0 } else { -1.0 }
}

fn any_beam(edit rng: Rng) -> PlainBeam {
  forward = any_direction(edit rng)
  up = unit(forward.cross(any_direction(edit rng)))
  right = forward.cross(up) * either_sign(edit rng)
  PlainBeam { at: any_direction(edit rng) * 300.0, forward, up, right }
}

// Reflects the beam in a new mirror, which it hits off center, and returns that mirror's JSON.
fn add_mirror(edit beam: PlainBeam, index: Int, edit expected: List<Line>, edit rng: Rng) -> Text {
  point = beam.at + beam.forward * between(edit rng, 20.0, 200.0)
  normal = unit(any_direction(edit rng) * 0.95 - beam.forward)
  cosine = -normal.dot(beam.forward)
  off_center = between(edit rng, 0.0, 12.0)
  aside = unit(normal.cross(any_direction(edit rng))) * off_center
  expected.push(Line {
    label: "Mirror {index}: hit at",
    numbers: parts(point) + [off_center, cosine.acos().to_degrees()],
  })

  var center = point + aside, facing = normal, shape = ""
  if rng.below(2) == 0 {
    radius = between(edit rng, 100.0, 2000.0) * either_sign(edit rng)
    facing = normal * (1.0 - (off_center / radius).powi(2)).sqrt() + aside / radius
    center = point + (normal - facing) * radius
    shape = ", \"radius_of_curvature\": {radius}"
    diopters = 2000.0 / radius.abs() * (1.0 / cosine - cosine)
    expected.push(Line {
      label: "  focal length",
      numbers: [radius / 2.0 * cosine, radius / 2.0 / cosine, diopters],
    })
  }

  [forward, up, right] = [beam.forward, beam.up, beam.right].map(
    axis => axis - normal * (2.0 * axis.dot(normal))
  ) else panic("there are three")
  beam = PlainBeam { at: point, forward, up, right }
  azimuth = facing.y.atan2(facing.x).to_degrees()
  elevation = facing.z.atan2(facing.xy().length()).to_degrees()
  "\{\"position\": {parts(center)}, \"azimuth\": {azimuth}, \"elevation\": {elevation}{shape}}"
}

fn plain_image(entering: PlainBeam, leaving: PlainBeam, reflections: Int) -> List<Line> {
  rise = leaving.forward.dot(entering.up)
  is_vertical = rise.abs() > 1.0.to_radians().cos()
  head = if is_vertical { entering.forward * -rise } else { entering.up }
  viewer_right = unit(leaving.forward.cross(head))
  viewer_up = viewer_right.cross(leaving.forward)
  turn = leaving.up.dot(viewer_right).atan2(leaving.up.dot(viewer_up)).to_degrees()
  is_mirrored = entering.forward.cross(entering.up).dot(entering.right)
      * leaving.forward.cross(leaving.up).dot(leaving.right)
    < 0.0
  [
    Line { label: "", numbers: [] },
    Line { label: "Reflections:", numbers: [F64(reflections)] },
    Line { label: "Direction:", numbers: parts(leaving.forward), places: 6 },
    Line { label: "Image up:", numbers: parts(leaving.up), places: 6 },
    Line { label: "Image right:", numbers: parts(leaving.right), places: 6 },
    Line { label: "Viewer's up:", numbers: parts(viewer_up), places: 6 },
    Line { label: "Mirrored:     {if is_mirrored { "yes" } else { "no" }}", numbers: [] },
    Line { label: "Rotation:", numbers: [if turn < -179.9995 { turn + 360.0 } else { turn }] },
  ]
}

fn Line.is_printed_as(self, printed: Str) -> Bool {
  rest = printed.strip_prefix(@label) else return false
  bare = rest.replace("°", "")
  numbers = bare.words().filter_map(word => word.trim_chars(ascii_set("(),")).to_float())
  rounding = 0.501 * 0.1.powi(@places)
  numbers.size == @numbers.size
    and List
      .filled_by(numbers.size, at => numbers[at] - @numbers[at])
      .all(error => error.abs() <= rounding)
}

test "from any beam's JSON, the hits and the image are printed as a plain model says" (seed: u64) {
  var rng = random.new(seed), expected = List<Line>(), listed = List<Text>()
  start = any_beam(edit rng)
  var beam = copy start
  for index in 1..=1 + rng.below(5) {
    listed.push(add_mirror(edit beam, index, edit expected, edit rng))
  }

  expected.append(plain_image(start, beam, listed.size))

  given = layout.parse("""
    \{"beam": \{"position": {parts(start.at)}, "direction": {parts(start.forward * 3.0)},
               "up": {parts(start.up * 0.2)}, "right": {parts(start.right)}},
     "mirrors": [{listed.join(", ")}]}
    """)
  report = text(path.follow(given.beam, given.mirrors))
  printed = report.lines()
  for at, line in expected { expect line.is_printed_as(printed[at]) }
}

test "a hit off center is measured along the mirror's face" with scenarios {
  // 3 mm to the side, and 4 mm up on a face that leans at 45°, is the square root of 9 + 32.
  input = periscope.replace("[0, 0, 0]", "[0, 3, 4]")
  with_tool(() => {
    expect run_command("", input: input).stdout.lines()[0]
      == "Mirror 1: hit at (154.000, 3.000, 4.000), 6.403 mm off center, incidence 45.000°"
  })
}

test "a miss names the mirror, and gives no image" with scenarios {
  (before, after, reason) = each(
    ("[150, 0, 120]", "[180, 0, 120]", "the ray passes 5.000 mm outside its rim"),
    ("[150, 0, 120]", "[150, 130, 120]", "the ray passes 158.848 mm outside its rim"),
    ("-45", "45", "the ray strikes its back"),
    ("120", "-120", "it's behind the ray, or edge on to it"),
  )
  with_tool(() => {
    expect run_command("", input: periscope.replace(before, after))
      == CommandResult { exit_code: 1, stdout: "{first_hit}\n\nStopped at mirror 2: {reason}\n" }
  })
}
