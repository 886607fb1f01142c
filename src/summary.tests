import ./helpers { Fold, Heading, entering, fold, mirrors_for, trace_of }

fn drawn(traced: Trace) -> Text { draw(traced).map(shape => shape.xml()).join("") }

test "the letter's top and arms point where the carried frame does" (headings: List<Heading>) {
  traced = trace_of(headings.map(heading => Fold { to: heading.direction() }))
  seen = image.seen_after(traced) else panic("aimed mirrors are hit")

  carried = traced.leaving.frame
  for (on_page, in_space) in [(vec2(0.0, -1.0), carried.up), (vec2(1.0, 0.0), carried.right)] {
    expected = vec2(in_space.dot(seen.viewer.right), -in_space.dot(seen.viewer.up))
    expect (Pose.of(seen).apply(on_page) - expected).length() <= 1e-5
  }
}

test "the summary gives the verdict in words" {
  one_fold = drawn(trace_of([fold(0.0, 1.0, 0.0, 0.001)]))
  expect one_fold.contains(">Mirrored, then rotated 0.000° clockwise<")
  expect one_fold.contains(">Astigmatism: 353.553 mm between the foci, ")

  periscope = drawn(trace_of([fold(0.0, 0.0, 1.0), fold(0.0, -1.0, 0.0)]))
  expect periscope.contains(">Not mirrored, rotated -90.000° clockwise<")
}

test "after a miss, no image is drawn" {
  mirrors = mirrors_for([fold(0.0, 0.0, 1.0), fold(0.0, 1.0, 0.0)])
  stopped = drawn(path.follow(entering(), mirrors.reversed()))
  expect stopped.contains(">Stopped at mirror 1<") and stopped.count("letter") == 1
  expect not stopped.contains("rotated") and not stopped.contains("Astigmatism")
}
