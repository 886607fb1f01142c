import random
import vectors { vec3 }
import ../mirror { Mirror }
import ../testing/builders { bowl, rod, setup_with, up_and_over }
import ../testing/generators { any_direction, between }
import ../testing/svg_readers { shapes_in, text_of }
import ./scene { is_on_panel, panel_size, scene_of }

pub fn shown(scene: Scene, view: View) -> Text { text_of(draw(scene, view)) }

pub fn drawn(mirrors: [Mirror], view: View) -> Text { shown(scene_of(mirrors), view) }

test "a lost ray is dashed, and the mirrors from the miss on are marked" {
  view = each(View.all)
  expect drawn(up_and_over(), view).count("mirror hit") == 2
  expect not drawn(up_and_over(), view).contains("lost")

  lost = drawn(up_and_over().reversed(), view)
  expect lost.count("mirror missed") == 1 and lost.count("mirror unreached") == 1
  expect lost.contains("beam lost")
}

test "neither a nearer mirror nor the beam hides a hole, and a tiny one is a dot" {
  (hole_diameter, class) = each((20.0, "hole"), (1e-9, "pinhole"))
  mirrors = [Mirror { ..bowl(), hole_diameter }, Mirror { ..bowl(), center: vec3(150.0, 0.0, 0.0) }]
  drawing = drawn(mirrors, each(View.all))
  (_, some(after)) = drawing.cut_text("class='{class}'") else panic("the hole is drawn")
  expect not after.contains("class='mirror") and not after.contains("class='beam")
  expect shapes_in(drawing, "hole").size + shapes_in(drawing, "pinhole").size == 1
}

test "every line and polygon of a view is on its panel" (seed: u64, view: View) {
  var rng = random.new(seed), mirrors = List<Mirror>()
  for _ in 0..=rng.below(2) {
    // From flat to a hemisphere, and large beside the path, so that the mirrors set the scale.
    curvature = between(edit rng, -0.03, 0.03).clamp(-0.02, 0.02)
    center = any_direction(edit rng) * between(edit rng, 0.0, 60.0)
    mirrors.push(Mirror { center, facing: any_direction(edit rng), diameter: 100.0, curvature })
  }

  drawing = drawn(mirrors, view)
  classes = drawing.split_text("class='").list()[1..].map(rest => rest.cut('\'').0)
  for class in classes {
    expect shapes_in(drawing, class).all(points => points.all(is_on_panel))
  }
}

test "a scene that's only a point is drawn" {
  setup = setup_with(0.0, [rod([0.0; 3], [0.0; 3], 0.0)], each(0.0, 1e-320))
  drawing = shown(scene_of([], setup), each(View.all))
  expect shapes_in(drawing, "obstacle")[0].all(point => point == panel_size / 2.0)
}
