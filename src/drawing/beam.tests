import vectors { vec2, vec3 }
import ../testing/builders { up_and_over }
import ../testing/svg_readers { is_drawn_at, shapes_in }
import ./scene { scene_of }
import ./views { drawn }

test "each leg shows its own frame" {
  scene = scene_of(up_and_over())
  arrows = frame_arrows(scene, :front)
  expect arrows.size == 3

  // The beam leaves straight into the page, with its up along x and its right pointing down.
  exit = scene.place(:front, scene.end)
  expect arrows[2].text()
    == svg.arrow("up", exit, exit + vec2(24.0, 0.0)).xml()
      + svg.arrow("right", exit, exit + vec2(0.0, 24.0)).xml()
}

test "a leg's arrows are those of the beam that's on it" {
  scene = scene_of(up_and_over())
  middle = scene.place(:top, vec3(50.0, 0.0, 0.0))
  expect frame_arrows(scene, :top)[0].text()
    == svg.arrow("up", middle, middle).xml()
      + svg.arrow("right", middle, middle + vec2(0.0, 24.0)).xml()
}

test "the beam is drawn to where it hits, and not to the mirror's center" {
  var mirrors = up_and_over()
  mirrors[0].center.y = 9.0
  scene = scene_of(mirrors)
  corners = shapes_in(drawn(mirrors, :top), "beam")[0]
  expect corners.size == 3 and is_drawn_at(corners[1], scene.place(:top, vec3(100.0, 0.0, 0.0)))
}
