import random
import vectors { vec3 }
import ../mirror { Mirror }
import ../testing/builders { box, fold, mirrors_for, rod, setup_with, up_and_over }
import ../testing/generators { any_folds, between }
import ../testing/svg_readers { is_drawn_at, shapes_in }
import ./scene { is_on_panel, scene_of }
import ./views { shown }

test "a box and a rod are drawn in place and numbered in each view, even after a miss" {
  view = each(View.all)
  mirrors = each(up_and_over(), up_and_over().reversed())
  (from, to) = (vec3(170.0, 80.0, 0.0), vec3(170.0, 50.0, 0.0))
  listed = [
    box([40.0, -30.0, 20.0], [90.0, 30.0, 80.0]),
    rod([170.0, 80.0, 0.0], [170.0, 50.0, 0.0], 12.0),
  ]
  scene = scene_of(mirrors, setup_with(0.0, listed))
  drawing = shown(scene, view)
  expect drawing.contains(">O1<") and drawing.contains(">O2<")

  [block, post] = shapes_in(drawing, "obstacle") else panic("there are two obstacles")
  for (x, y, z) in [(40.0, -30.0, 20.0), (90.0, -30.0, 80.0), (40.0, 30.0, 80.0)] {
    expect block.any(point => is_drawn_at(point, scene.place(view, vec3(x, y, z))))
  }

  // It reaches as far each way as a ball at one end or the other.
  for heading in [vec2(1.0, 0.0), vec2(-1.0, 0.0), vec2(0.0, 1.0), vec2(0.0, -1.0)] {
    furthest = max(scene.place(view, from).dot(heading), scene.place(view, to).dot(heading))
    expect post.map(point => point.dot(heading)).max() is some(reach)
      and reach.is_near(furthest + 6.0 * scene.pixels_per_mm, 0.051)
  }
}

test "a wire that's seen end on is a dot" {
  wire = rod([50.0, 30.0, 0.0], [50.0, 30.0, 80.0], 0.0)
  scene = scene_of(up_and_over(), setup_with(0.0, [wire]))
  expect shapes_in(shown(scene, :front), "speck").is_empty()
  expect shapes_in(shown(scene, :top), "speck") is [dot]
    and is_drawn_at(dot[0], scene.place(:top, vec3(50.0, 30.0, 0.0)))
}

test "each leg is drawn to the beam's width, and end on it's a circle" {
  scene = scene_of(up_and_over(), setup_with(10.0))
  front = shown(scene, :front)
  bands = shapes_in(front, "width")
  expect bands.size == 3 and bands[0].size == 4
  for at, (x, z) in [(0.0, -5.0), (100.0, -5.0), (100.0, 5.0), (0.0, 5.0)] {
    expect is_drawn_at(bands[0][at], scene.place(:front, vec3(x, 0.0, z)))
  }

  exit = scene.place(:front, scene.end)
  expect shapes_in(front, "width end")[5]
    .all(point => (point - exit).length().is_near(5.0 * scene.pixels_per_mm, 0.08))
}

test "a beam is drawn narrowing to its focus, wherever that is on the leg" {
  mirrors = mirrors_for([fold(-1.0, 0.0, 0.0, 1.0 / 74.0)])
  scene = scene_of(mirrors, setup_with(20.0, [], 300.0))
  waist = scene.place(:top, vec3(63.0, 0.0, 0.0))
  expect shapes_in(shown(scene, :top), "width")[1].any(point => (point - waist).length() <= 1.5)
}

test "a beam's width is on the panel, however far it spreads" (seed: u64, view: View) {
  var rng = random.new(seed)
  mirrors = mirrors_for(any_folds(edit rng))
  [diameter, length] =
    [0, 1].map(_ => 10.0.pow(between(edit rng, -3.0, 9.0))) else panic("there are two")
  drawing = shown(scene_of(mirrors, setup_with(diameter, [], length)), view)
  expect shapes_in(drawing, "width").size >= 1
  expect (shapes_in(drawing, "width") + shapes_in(drawing, "width end")).all(
    points => points.all(is_on_panel)
  )
}

test "just the legs that are blocked and the mirrors that are clipped stand out" {
  view = each(View.all)
  var mirrors = up_and_over()
  mirrors[1].diameter = 10.0
  (y, z, from, to) = each(
    (0.0, 50.0, vec3(100.0, 0.0, 0.0), vec3(100.0, 0.0, 100.0)),
    (70.0, 100.0, vec3(100.0, 0.0, 100.0), vec3(100.0, 100.0, 100.0)),
  )
  setup = setup_with(10.0, [box([100.0, y, z], [100.0, y, z])])
  scene = scene_of(mirrors, setup)
  drawing = shown(scene, view)

  [line] = shapes_in(drawing, "blocked") else panic("one leg is blocked")
  expect is_drawn_at(line[0], scene.place(view, from))
    and is_drawn_at(line[1], scene.place(view, to))
  [marked] = shapes_in(drawing, "clipped") else panic("one mirror is clipped")
  expect is_drawn_at(marked[0], scene.place(view, outline.rim(mirrors[1])[0]))
}

test "a mirror that's too oblique stands out as a clipped one does" {
  view = each(View.all)
  facing = vec3(0.0, 0.0, 1.0)
  mirrors = [Mirror { center: vec3(100.0, 0.0, 4.0), facing, diameter: 50.0, curvature: -0.03 }]
  scene = scene_of(mirrors, setup_with(1.0))
  expect scene.outcome is :checked(_, found) and found.rims is [:too_oblique]
  expect shapes_in(shown(scene, view), "clipped") is [marked]
    and is_drawn_at(marked[0], scene.place(view, outline.rim(mirrors[0])[0]))
}

test "a leg that's too wide stands out, and has no width drawn" {
  mirrors = mirrors_for([fold(-1.0, 0.0, 0.0, -0.05)])
  scene = scene_of(mirrors, setup_with(20.0, [], 1e9))
  drawing = shown(scene, :top)
  expect shapes_in(drawing, "width").size == 1
  expect shapes_in(drawing, "blocked") is [line]
    and is_drawn_at(line[1], scene.place(:top, scene.end))
}
