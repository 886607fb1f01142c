import random
import ../clearance { Setup }
import ../helpers {
  Fold, Heading, any_direction, any_folds, between, bowl, box, entering, fold, is_drawn_at,
  mirrors_for, rod, setup_with, shapes_in, text_of, toward, up_and_over,
}

pub fn scene_of(mirrors: [Mirror], setup: Setup? = none) -> Scene {
  traced = path.follow(entering(), mirrors)
  Scene.new(traced, mirrors, Outcome.of(traced, setup))
}

pub fn shown(scene: Scene, view: View) -> Text { text_of(scene.draw(view)) }

pub fn drawn(mirrors: [Mirror], view: View) -> Text { shown(scene_of(mirrors), view) }

test "each view looks along its own axis" {
  expect View.all.map(view => view.flatten(vec3(1.0, 2.0, 3.0)))
    == [vec2(1.0, -2.0), vec2(1.0, -3.0), vec2(2.0, -3.0)]
  expect View.all.map(view => view.toward_reader())
    == [vec3(0.0, 0.0, 1.0), vec3(0.0, -1.0, 0.0), vec3(1.0, 0.0, 0.0)]
}

test "the whole layout is inside the margins" (headings: List<Heading>, view: View) {
  mirrors = mirrors_for(headings.map(heading => Fold { to: heading.direction(), curvature: 0.05 }))
  scene = scene_of(mirrors)
  for point in [entering().position, scene.end] + mirrors.flat_map(outline.rim) {
    place = scene.place(view, point)
    expect margin - 0.01 <= place.x <= panel_size.x - margin + 0.01
    expect margin - 0.01 <= place.y <= panel_size.y - margin + 0.01
  }
}

test "a lost ray is dashed, and the mirrors from the miss on are marked" {
  view = each(View.all)
  expect drawn(up_and_over(), view).count("mirror hit") == 2
  expect not drawn(up_and_over(), view).contains("lost")

  lost = drawn(up_and_over().reversed(), view)
  expect lost.count("mirror missed") == 1 and lost.count("mirror unreached") == 1
  expect lost.contains("beam lost")
}

test "neither a nearer mirror nor the beam hides a hole, and a tiny one is a dot" {
  (hole_diameter, class) = each((20.0, "hole"), (1e-9, "pinhole"))
  mirrors = [Mirror { ..bowl(), hole_diameter }, Mirror { ..bowl(), center: vec3(150.0, 0.0, 0.0) }]
  drawing = drawn(mirrors, each(View.all))
  (_, some(after)) = drawing.cut_text("class='{class}'") else panic("the hole is drawn")
  expect not after.contains("class='mirror") and not after.contains("class='beam")
  expect shapes_in(drawing, "hole").size + shapes_in(drawing, "pinhole").size == 1
}

pub fn is_on_panel(point: Point) -> Bool {
  0.0 <= point.x <= panel_size.x and 0.0 <= point.y <= panel_size.y
}

test "every line and polygon of a view is on its panel" (seed: u64, view: View) {
  var rng = random.new(seed), mirrors = List<Mirror>()
  for _ in 0..=rng.below(2) {
    // From flat to a hemisphere, and large beside the path, so that the mirrors set the scale.
    curvature = between(edit rng, -0.03, 0.03).clamp(-0.02, 0.02)
    center = any_direction(edit rng) * between(edit rng, 0.0, 60.0)
    mirrors.push(Mirror { center, facing: any_direction(edit rng), diameter: 100.0, curvature })
  }

  drawing = drawn(mirrors, view)
  classes = drawing.split_text("class='").list()[1..].map(rest => rest.cut('\'').0)
  for class in classes {
    expect shapes_in(drawing, class).all(points => points.all(is_on_panel))
  }
}

test "a lost ray is drawn past the mirror that it missed" {
  aside = [Mirror { ..bowl(), center: vec3(100.0, 40.0, 0.0) }]
  expect scene_of(aside).end.x > 100.0
}

test "the last leg ends at the exit length, but a lost ray ends where it did" {
  setup = setup_with(0.0, [box([900.0; 3], [901.0; 3])], 7.0)
  through = scene_of(up_and_over(), setup)
  expect (through.end - vec3(100.0, 7.0, 100.0)).length() <= 1e-9

  mirrors = up_and_over().reversed()
  expect scene_of(mirrors, setup).end == scene_of(mirrors).end
}

test "a scene that's only a point is drawn" {
  setup = setup_with(0.0, [rod([0.0; 3], [0.0; 3], 0.0)], each(0.0, 1e-320))
  drawing = shown(scene_of([], setup), each(View.all))
  expect shapes_in(drawing, "obstacle")[0].all(point => point == panel_size / 2.0)
}
