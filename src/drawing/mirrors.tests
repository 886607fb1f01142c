import random
import vectors { vec3 }
import ../testing/builders { bowl, toward }
import ../testing/generators { any_direction }
import ../testing/svg_readers { is_drawn_at, loops_in, shapes_in }
import ./scene { is_on_panel, scene_of }
import ./views { drawn }

test "a curved mirror is drawn to its own width and depth, with its backing behind" {
  scene = scene_of([bowl()])
  top = drawn([bowl()], :top)
  edges = [-30.0, 30.0].map(y => scene.place(:top, vec3(90.0, y, 0.0)))
  for class in ["face", "profile"] {
    points = shapes_in(top, class)[0]
    expect points.max_by(point => point.y) is some(lowest) and is_drawn_at(lowest, edges[0])
    expect points.min_by(point => point.y) is some(highest) and is_drawn_at(highest, edges[1])
  }

  deepest = scene.place(:top, bowl().center)
  expect is_drawn_at(shapes_in(top, "profile")[0][6], deepest)
  expect shapes_in(top, "backing")[0].all(point => point.x > deepest.x)
}

test "a hole is outlined in place, and cut out of the face and the back" (seed: u64, view: View) {
  var rng = random.new(seed)
  drilled = Mirror {
    ..bowl(),
    facing: any_direction(edit rng),
    curvature: F64(rng.below(3) - 1) * 0.02,
    hole_diameter: 28.0,
  }

  scene = scene_of([drilled])
  drawing = drawn([drilled], view)
  [hole] = shapes_in(drawing, "hole") else panic("there's one hole")
  expect loops_in(drawing, "face")[1] == hole and loops_in(drawing, "backing").size == 2
  expect loops_in(drawing, "backing").all(points => points.all(is_on_panel))

  // On a sphere of radius 50, the hole's rim is 2 mm from the center's plane.
  middle = scene.place(view, drilled.center + drilled.facing * (drilled.curvature * 100.0))
  for heading in [vec2(1.0, 0.0), vec2(-1.0, 0.0), vec2(0.0, 1.0), vec2(0.0, -1.0)] {
    expected = 14.0 * (1.0 - view.flatten(drilled.facing).dot(heading).powi(2)).sqrt()
    expect hole.map(point => (point - middle).dot(heading) / scene.pixels_per_mm).max()
        is some(reach)
      and reach.is_near(expected, 0.1)
  }
}

test "a curved mirror's profile stops at its hole" {
  drilled = Mirror { ..bowl(), hole_diameter: 28.0 }
  scene = scene_of([drilled])
  [first, second] = shapes_in(drawn([drilled], :top), "profile") else panic("it's in two pieces")
  for (point, x, y) in [
    (first[0], 90.0, -30.0),
    (first[6], 98.0, -14.0),
    (second[0], 98.0, 14.0),
    (second[6], 90.0, 30.0),
  ] {
    expect is_drawn_at(point, scene.place(:top, vec3(x, y, 0.0)))
  }
}

test "a deep, tilted bowl's backing stays on its panel" {
  deep = Mirror {
    ..bowl(),
    center: vec3(5.0, 0.0, 0.0),
    facing: toward(0.0, 1.0, 1.0),
    diameter: 100.0,
  }

  expect shapes_in(drawn([deep], each(View.all)), "backing")[0].all(is_on_panel)
}

test "what's nearer to the reader is drawn last" {
  // From the side, the reader is behind the bowl, and in front of the mirror that faces it.
  opposite = Mirror { ..bowl(), center: vec3(-50.0, 0.0, 0.0), facing: toward(1.0, 0.0, 0.0) }
  layers =
    drawn([bowl(), opposite], :side).split('\'').filter(word => word == "face" or word == "backing")
  expect layers == ["backing", "face", "face", "backing"]
}

test "a mirror with no curve to show keeps one empty profile" {
  (curvature, view) = each((0.0, View.top), (0.02, View.side))
  expect shapes_in(drawn([Mirror { ..bowl(), curvature }], view), "profile") is [points]
    and points.is_empty()
}
