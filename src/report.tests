import ./helpers { Fold, Heading, fold, trace_of }
import ./image { Rotation }

expect fixed(each(-0.0, -0.0004, 0.0004), 3) == "0.000"
expect fixed(-0.0006, 3) == "-0.001"

test "a rotation prints inside its range" {
  (millidegrees, printed) =
    each((-180_000, "180.000"), (180_000, "180.000"), (-179_999, "-179.999"))
  expect fixed(Rotation.of_millidegrees(millidegrees).degrees(), 3) == printed
}

test "the report says mirrored just when the reflections are odd" (headings: List<Heading>) {
  report = text(trace_of(headings.map(heading => Fold { to: heading.direction() })))
  reflections = report.count(": hit at ")
  expect report.contains("Reflections:  {reflections}\n")
  expect report.contains(
    if reflections % 2 == 1 { "Mirrored:     yes\n" } else { "Mirrored:     no\n" }
  )
}

const root_two = 2.0.sqrt()

test "a curved mirror at an angle reports its own astigmatism, and the beam's" {
  report = text(trace_of([fold(0.0, 1.0, 0.0, 0.001)]))
  expect report.lines()[1]
    == "  focal length 353.553 mm tangential, 707.107 mm sagittal, adds 1.414214 D of astigmatism"
  expect report.lines().last_items(3) == [
    "Astigmatism:  353.553 mm between the foci, 1.414214 D at the last mirror",
    "Line focus:   353.553 mm after the last mirror, lying 0.000° clockwise",
    "Line focus:   707.107 mm after the last mirror, lying 90.000° clockwise",
  ]
}

test "the line foci turn with the image" {
  report = text(trace_of([fold(0.0, 0.0, 1.0, -0.001), fold(3.0.sqrt(), 1.0, 0.0)]))
  expect report.lines().last_items(4) == [
    "Rotation:     30.000° clockwise, looking along the beam",
    "Astigmatism:  353.553 mm between the foci, 0.965819 D at the last mirror",
    "Line focus:   807.107 mm behind the last mirror (virtual), lying 30.000° clockwise",
    "Line focus:   453.553 mm behind the last mirror (virtual), lying -60.000° clockwise",
  ]
}

test "a beam with one focus has no astigmatism" {
  expect text(trace_of([fold(-1.0, 0.0, 0.0, 0.001)]))
    .ends_with("Astigmatism:  none\nFocus:        500.000 mm after the last mirror\n")
}

test "with one focus on the last mirror and one at infinity, neither measure is finite" {
  first = fold(0.0, 1.0, 0.0, 1.0 / (200.0 * root_two))
  second = fold(1.0, 0.0, 0.0, 1.0 / (200.0 * root_two), distance: 200.0)
  last = fold(0.0, 0.0, 1.0, distance: 0.0001)
  expect text(trace_of([first, second, last])).lines().last_items(3) == [
    "Astigmatism:  unbounded",
    "Line focus:   0.000 mm after the last mirror, lying 90.000° clockwise",
    "Line focus:   at infinity, lying 0.000° clockwise",
  ]
}
