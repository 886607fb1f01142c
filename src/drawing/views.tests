import random
import ../clearance { Setup }
import ../helpers {
  Fold, Heading, any_direction, any_folds, between, bowl, box, entering, fold, is_drawn_at,
  mirrors_for, rod, setup_with, shapes_in, text_of, toward, up_and_over,
}

pub fn scene_of(mirrors: [Mirror], setup: Setup? = none) -> Scene {
  traced = path.follow(entering(), mirrors)
  Scene.new(traced, mirrors, Outcome.of(traced, setup))
}

fn Scene.text(self, view: View) -> Text { text_of(@draw(view)) }

pub fn drawn(mirrors: [Mirror], view: View) -> Text { scene_of(mirrors).text(view) }

test "each view looks along its own axis" {
  expect View.all.map(view => view.flatten(vec3(1.0, 2.0, 3.0)))
    == [vec2(1.0, -2.0), vec2(1.0, -3.0), vec2(2.0, -3.0)]
  expect View.all.map(view => view.toward_reader())
    == [vec3(0.0, 0.0, 1.0), vec3(0.0, -1.0, 0.0), vec3(1.0, 0.0, 0.0)]
}

test "the whole layout is inside the margins" (headings: List<Heading>, view: View) {
  mirrors = mirrors_for(headings.map(heading => Fold { to: heading.direction(), curvature: 0.05 }))
  scene = scene_of(mirrors)
  for point in [entering().position, scene.end] + mirrors.flat_map(outline.rim) {
    place = scene.place(view, point)
    expect margin - 0.01 <= place.x <= panel_size.x - margin + 0.01
    expect margin - 0.01 <= place.y <= panel_size.y - margin + 0.01
  }
}

test "a lost ray is dashed, and the mirrors from the miss on are marked" {
  view = each(View.all)
  expect drawn(up_and_over(), view).count("mirror hit") == 2
  expect not drawn(up_and_over(), view).contains("lost")

  lost = drawn(up_and_over().reversed(), view)
  expect lost.count("mirror missed") == 1 and lost.count("mirror unreached") == 1
  expect lost.contains("beam lost")
}

test "neither a nearer mirror nor the beam hides a hole, and a tiny one is a dot" {
  (hole_diameter, class) = each((20.0, "hole"), (1e-9, "pinhole"))
  mirrors = [Mirror { ..bowl(), hole_diameter }, Mirror { ..bowl(), center: vec3(150.0, 0.0, 0.0) }]
  drawing = drawn(mirrors, each(View.all))
  (_, some(after)) = drawing.cut_text("class='{class}'") else panic("the hole is drawn")
  expect not after.contains("class='mirror") and not after.contains("class='beam")
  expect shapes_in(drawing, "hole").size + shapes_in(drawing, "pinhole").size == 1
}

pub fn is_on_panel(point: Point) -> Bool {
  0.0 <= point.x <= panel_size.x and 0.0 <= point.y <= panel_size.y
}

test "every line and polygon of a view is on its panel" (seed: u64, view: View) {
  var rng = random.new(seed), mirrors = List<Mirror>()
  for _ in 0..=rng.below(2) {
    // From flat to a hemisphere, and large beside the path, so that the mirrors set the scale.
    curvature = between(edit rng, -0.03, 0.03).clamp(-0.02, 0.02)
    center = any_direction(edit rng) * between(edit rng, 0.0, 60.0)
    mirrors.push(Mirror { center, facing: any_direction(edit rng), diameter: 100.0, curvature })
  }

  drawing = drawn(mirrors, view)
  classes = drawing.split_text("class='").list()[1..].map(rest => rest.cut('\'').0)
  for class in classes {
    expect shapes_in(drawing, class).all(points => points.all(is_on_panel))
  }
}

test "a lost ray is drawn past the mirror that it missed" {
  aside = [Mirror { ..bowl(), center: vec3(100.0, 40.0, 0.0) }]
  expect scene_of(aside).end.x > 100.0
}

test "mirrors that hide each other both have a label" {
  scene = scene_of(up_and_over())
  [first, second] = scene.labels(each(View.all)) else panic("there are two labels")
  expect first.name == "M1" and second.name == "M2" and is_clear(first.at, second.at)
  expect drawn(up_and_over(), :top).count("leader") == 2
}

test "in a crowd, the missed mirror keeps its label" {
  var mirrors =
    mirrors_for(List.filled_by(40, at => fold(if at % 2 == 0 { -1.0 } else { 1.0 }, 0.0, 0.0)))
  mirrors[37].facing = mirrors[36].facing
  labels = scene_of(mirrors).labels(:side)
  expect labels.size < 40 and labels[0].name == "M38"
}

test "a label keeps off the next mirror" {
  // From the top, the second mirror lies just behind the first.
  mirrors = mirrors_for([fold(0.2, 0.0, 1.0), fold(0.0, 1.0, 0.0)])
  scene = scene_of(mirrors)
  expect scene.is_on_neighbor(:top, 0, scene.label_choices(:top, 0)[0].at)
  expect not scene.is_on_neighbor(:top, 0, scene.labels(:top)[0].at)
}

test "a box and a rod are drawn in place and numbered in each view, even after a miss" {
  view = each(View.all)
  mirrors = each(up_and_over(), up_and_over().reversed())
  (from, to) = (vec3(170.0, 80.0, 0.0), vec3(170.0, 50.0, 0.0))
  listed = [
    box([40.0, -30.0, 20.0], [90.0, 30.0, 80.0]),
    rod([170.0, 80.0, 0.0], [170.0, 50.0, 0.0], 12.0),
  ]
  scene = scene_of(mirrors, setup_with(0.0, listed))
  drawing = scene.text(view)
  expect drawing.contains(">O1<") and drawing.contains(">O2<")

  [block, post] = shapes_in(drawing, "obstacle") else panic("there are two obstacles")
  for (x, y, z) in [(40.0, -30.0, 20.0), (90.0, -30.0, 80.0), (40.0, 30.0, 80.0)] {
    expect block.any(point => is_drawn_at(point, scene.place(view, vec3(x, y, z))))
  }

  // It reaches as far each way as a ball at one end or the other.
  for heading in [vec2(1.0, 0.0), vec2(-1.0, 0.0), vec2(0.0, 1.0), vec2(0.0, -1.0)] {
    furthest = max(scene.place(view, from).dot(heading), scene.place(view, to).dot(heading))
    expect post.map(point => point.dot(heading)).max() is some(reach)
      and reach.is_near(furthest + 6.0 * scene.pixels_per_mm, 0.051)
  }
}

test "the last leg ends at the exit length, but a lost ray ends where it did" {
  setup = setup_with(0.0, [box([900.0; 3], [901.0; 3])], 7.0)
  through = scene_of(up_and_over(), setup)
  expect (through.end - vec3(100.0, 7.0, 100.0)).length() <= 1e-9

  mirrors = up_and_over().reversed()
  expect scene_of(mirrors, setup).end == scene_of(mirrors).end
}

test "a scene that's only a point is drawn" {
  setup = setup_with(0.0, [rod([0.0; 3], [0.0; 3], 0.0)], each(0.0, 1e-320))
  drawing = scene_of([], setup).text(each(View.all))
  expect shapes_in(drawing, "obstacle")[0].all(point => point == panel_size / 2.0)
}

test "in a crowd, every obstacle and each label that fits is on the panel" (seed: u64, view: View) {
  var rng = random.new(seed)
  listed = List.filled_by(rng.below(40), at => {
    corner = [0, 1, 2].map(_ => between(edit rng, -900.0, 900.0))
    from = [corner[0], corner[1], corner[2]]
    to = [from[0] + 50.0, from[1], from[2] + rng.float() * 400.0]
    if at % 2 == 0 { box(from, to) } else { rod(from, to, rng.float() * 900.0) }
  })

  scene = scene_of(up_and_over(), setup_with(0.0, listed))
  outlines = shapes_in(scene.text(view), "obstacle")
  expect outlines.size == listed.size and outlines.all(points => points.all(is_on_panel))

  labels = scene.labels(view)
  for at, label in labels {
    expect is_on_panel(label.at - label_size / 2.0) and is_on_panel(label.at + label_size / 2.0)
    expect labels[..at].all(other => is_clear(label.at, other.at))
  }
}

test "each leg is drawn to the beam's width, and end on it's a circle" {
  scene = scene_of(up_and_over(), setup_with(10.0))
  front = scene.text(:front)
  bands = shapes_in(front, "width")
  expect bands.size == 3 and bands[0].size == 4
  for at, (x, z) in [(0.0, -5.0), (100.0, -5.0), (100.0, 5.0), (0.0, 5.0)] {
    expect is_drawn_at(bands[0][at], scene.place(:front, vec3(x, 0.0, z)))
  }

  exit = scene.place(:front, scene.end)
  expect shapes_in(front, "width end")[5]
    .all(point => (point - exit).length().is_near(5.0 * scene.pixels_per_mm, 0.08))
}

test "a beam is drawn narrowing to its focus, wherever that is on the leg" {
  mirrors = mirrors_for([fold(-1.0, 0.0, 0.0, 1.0 / 74.0)])
  scene = scene_of(mirrors, setup_with(20.0, [], 300.0))
  waist = scene.place(:top, vec3(63.0, 0.0, 0.0))
  expect shapes_in(scene.text(:top), "width")[1].any(point => (point - waist).length() <= 1.5)
}

test "a beam's width is on the panel, however far it spreads" (seed: u64, view: View) {
  var rng = random.new(seed)
  mirrors = mirrors_for(any_folds(edit rng))
  [diameter, length] =
    [0, 1].map(_ => 10.0.pow(between(edit rng, -3.0, 9.0))) else panic("there are two")
  drawing = scene_of(mirrors, setup_with(diameter, [], length)).text(view)
  expect shapes_in(drawing, "width").size >= 1
  expect (shapes_in(drawing, "width") + shapes_in(drawing, "width end")).all(
    points => points.all(is_on_panel)
  )
}

test "just the legs that are blocked and the mirrors that are clipped stand out" {
  view = each(View.all)
  var mirrors = up_and_over()
  mirrors[1].diameter = 10.0
  (y, z, from, to) = each(
    (0.0, 50.0, vec3(100.0, 0.0, 0.0), vec3(100.0, 0.0, 100.0)),
    (70.0, 100.0, vec3(100.0, 0.0, 100.0), vec3(100.0, 100.0, 100.0)),
  )
  setup = setup_with(10.0, [box([100.0, y, z], [100.0, y, z])])
  scene = scene_of(mirrors, setup)
  drawing = scene.text(view)

  [line] = shapes_in(drawing, "blocked") else panic("one leg is blocked")
  expect is_drawn_at(line[0], scene.place(view, from))
    and is_drawn_at(line[1], scene.place(view, to))
  [marked] = shapes_in(drawing, "clipped") else panic("one mirror is clipped")
  expect is_drawn_at(marked[0], scene.place(view, outline.rim(mirrors[1])[0]))
}

test "a mirror that's too oblique stands out as a clipped one does" {
  view = each(View.all)
  facing = vec3(0.0, 0.0, 1.0)
  mirrors = [Mirror { center: vec3(100.0, 0.0, 4.0), facing, diameter: 50.0, curvature: -0.03 }]
  scene = scene_of(mirrors, setup_with(1.0))
  expect scene.outcome is :checked(_, found) and found.rims is [:too_oblique]
  expect shapes_in(scene.text(view), "clipped") is [marked]
    and is_drawn_at(marked[0], scene.place(view, outline.rim(mirrors[0])[0]))
}

test "a leg that's too wide stands out, and has no width drawn" {
  mirrors = mirrors_for([fold(-1.0, 0.0, 0.0, -0.05)])
  scene = scene_of(mirrors, setup_with(20.0, [], 1e9))
  drawing = scene.text(:top)
  expect shapes_in(drawing, "width").size == 1
  expect shapes_in(drawing, "blocked") is [line]
    and is_drawn_at(line[1], scene.place(:top, scene.end))
}

test "a wire that's seen end on is a dot" {
  wire = rod([50.0, 30.0, 0.0], [50.0, 30.0, 80.0], 0.0)
  scene = scene_of(up_and_over(), setup_with(0.0, [wire]))
  expect shapes_in(scene.text(:front), "speck").is_empty()
  expect shapes_in(scene.text(:top), "speck") is [dot]
    and is_drawn_at(dot[0], scene.place(:top, vec3(50.0, 30.0, 0.0)))
}
