import ../clearance { Setup }
import ../testing/builders { Fold, bowl, box, entering, mirrors_for, setup_with, up_and_over }
import ../testing/generators { Heading }

pub fn scene_of(mirrors: [Mirror], setup: Setup? = none) -> Scene {
  traced = path.follow(entering(), mirrors)
  Scene.new(traced, mirrors, Outcome.of(traced, setup))
}

pub fn is_on_panel(point: Point) -> Bool {
  0.0 <= point.x <= panel_size.x and 0.0 <= point.y <= panel_size.y
}

test "each view looks along its own axis" {
  expect View.all.map(view => view.flatten(vec3(1.0, 2.0, 3.0)))
    == [vec2(1.0, -2.0), vec2(1.0, -3.0), vec2(2.0, -3.0)]
  expect View.all.map(view => view.toward_reader())
    == [vec3(0.0, 0.0, 1.0), vec3(0.0, -1.0, 0.0), vec3(1.0, 0.0, 0.0)]
}

test "the whole layout is inside the margins" (headings: List<Heading>, view: View) {
  mirrors = mirrors_for(headings.map(heading => Fold { to: heading.direction(), curvature: 0.05 }))
  scene = scene_of(mirrors)
  for point in [entering().position, scene.end] + mirrors.flat_map(outline.rim) {
    place = scene.place(view, point)
    expect margin - 0.01 <= place.x <= panel_size.x - margin + 0.01
    expect margin - 0.01 <= place.y <= panel_size.y - margin + 0.01
  }
}

test "a lost ray is drawn past the mirror that it missed" {
  aside = [Mirror { ..bowl(), center: vec3(100.0, 40.0, 0.0) }]
  expect scene_of(aside).end.x > 100.0
}

test "the last leg ends at the exit length, but a lost ray ends where it did" {
  setup = setup_with(0.0, [box([900.0; 3], [901.0; 3])], 7.0)
  through = scene_of(up_and_over(), setup)
  expect (through.end - vec3(100.0, 7.0, 100.0)).length() <= 1e-9

  mirrors = up_and_over().reversed()
  expect scene_of(mirrors, setup).end == scene_of(mirrors).end
}
