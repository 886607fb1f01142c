import ../testing/builders { up_and_over }
import ../testing/svg_readers { shapes_in }
import ./views { drawn }

expect [0.00073, 1.0, 19.9, 20.0, 999.0].map(round_length) == [0.0005, 1.0, 10.0, 20.0, 500.0]

test "the scale bar measures the drawing" {
  front = drawn(up_and_over(), :front)
  (bar, beam) = (shapes_in(front, "guide scale")[0], shapes_in(front, "beam")[0])
  expect front.contains(">50 mm<") and front.count(" mm<") == 1
  expect (2.0 * (bar[2].x - bar[1].x)).is_near(beam[1].x - beam[0].x, 0.3)  // That leg is 100 mm.
  expect front.contains(">x<") and front.contains(">z<") and not front.contains(">y<")
}
