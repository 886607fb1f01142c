import ../frame { Frame }
import ../path { Beam }
import ../testing/builders { along_x, entering, fold, setup_with, trace_of, up_and_over }
import ../testing/generators { Heading, flat_folds }
import ../testing/svg_readers { shapes_in, text_of }

fn drawn(traced: Trace) -> Text { text_of(draw(traced)) }

test "the letter's top and arms point where the carried frame does" (headings: List<Heading>) {
  traced = trace_of(flat_folds(headings))
  seen = image.seen_after(traced) else panic("aimed mirrors are hit")

  carried = traced.leaving.frame
  for (on_page, in_space) in [(vec2(0.0, -1.0), carried.up), (vec2(1.0, 0.0), carried.right)] {
    expected = vec2(in_space.dot(seen.viewer.right), -in_space.dot(seen.viewer.up))
    expect (Pose.of(seen).apply(on_page) - expected).length() <= 1e-5
  }
}

test "the leaving letter and arrows are drawn turned, from either hand" {
  is_right_handed = each(true, false)
  start = Beam {
    ..entering(),
    frame: Frame.squared(along_x().forward, along_x().up, is_right_handed),
  }

  quarter_turn = drawn(path.follow(start, up_and_over()))

  [before, after] = shapes_in(quarter_turn, "letter") else panic("there are two pictures")
  expect after == before.map(point => vec2(-point.y, point.x))

  // The last heads are the leaving picture's, and the first point of each is its tip.
  reach = if is_right_handed { 76.0 } else { -76.0 }
  expect shapes_in(quarter_turn, "head up").last()?.first() == vec2(76.0, 0.0)
  expect shapes_in(quarter_turn, "head right").last()?.first() == vec2(0.0, reach)
}

test "the summary gives the verdict in words" {
  one_fold = drawn(trace_of([fold(0.0, 1.0, 0.0, 0.001)]))
  expect one_fold.contains(">Mirrored, then rotated 0.000° clockwise<")
  expect one_fold.contains(">Astigmatism: 353.553 mm between the foci, ")

  periscope = drawn(trace_of([fold(0.0, 0.0, 1.0), fold(0.0, -1.0, 0.0)]))
  expect periscope.contains(">Not mirrored, rotated -90.000° clockwise<")
}

test "after a miss, no image is drawn" {
  mirrors = up_and_over()
  stopped = drawn(path.follow(entering(), mirrors.reversed()))
  expect stopped.contains(">Stopped at mirror 1<") and stopped.count("letter") == 1
  expect not stopped.contains("rotated") and not stopped.contains("Astigmatism")
}

test "the legend has the check's entries if it was asked for, and the faults' if it ran" {
  (traced, setup) = (trace_of([]), setup_with(1.0))
  (outcome, expected) = each(
    (Outcome.not_asked, [false, false, false]),
    (Outcome.stopped_early(setup), [true, true, false]),
    (Outcome.of(traced, setup), [true, true, true]),
  )
  drawing = text_of(draw(traced, outcome))
  for at, name in ["width", "obstacle", "blocked, clipped or too wide"] {
    expect drawing.contains(">{name}<") == expected[at]
  }
}
