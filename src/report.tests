import ./helpers { Fold, Heading, trace_of }
import ./image { Rotation }

expect fixed(each(-0.0, -0.0004, 0.0004), 3) == "0.000"
expect fixed(-0.0006, 3) == "-0.001"

test "a rotation prints inside its range" {
  (millidegrees, printed) =
    each((-180_000, "180.000"), (180_000, "180.000"), (-179_999, "-179.999"))
  expect fixed(Rotation.of_millidegrees(millidegrees).degrees(), 3) == printed
}

test "the report says mirrored just when the reflections are odd" (headings: List<Heading>) {
  report = text(trace_of(headings.map(heading => Fold { to: heading.direction() })))
  reflections = report.count(": hit at ")
  expect report.contains("Reflections:  {reflections}\n")
  expect report.contains(
    if reflections % 2 == 1 { "Mirrored:     yes\n" } else { "Mirrored:     no\n" }
  )
}
