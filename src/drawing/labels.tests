import random
import ../testing/builders { box, fold, mirrors_for, rod, setup_with, up_and_over }
import ../testing/generators { between }
import ../testing/svg_readers { shapes_in }
import ./scene { is_on_panel, scene_of }
import ./views { drawn, shown }

test "mirrors that hide each other both have a label" {
  scene = scene_of(up_and_over())
  [first, second] = arrange(scene, each(View.all)) else panic("there are two labels")
  expect first.name == "M1" and second.name == "M2" and is_clear(first.at, second.at)
  expect drawn(up_and_over(), :top).count("leader") == 2
}

test "in a crowd, the missed mirror keeps its label" {
  var mirrors =
    mirrors_for(List.filled_by(40, at => fold(if at % 2 == 0 { -1.0 } else { 1.0 }, 0.0, 0.0)))
  mirrors[37].facing = mirrors[36].facing
  labels = arrange(scene_of(mirrors), :side)
  expect labels.size < 40 and labels[0].name == "M38"
}

test "a label keeps off the next mirror" {
  // From the top, the second mirror lies just behind the first.
  mirrors = mirrors_for([fold(0.2, 0.0, 1.0), fold(0.0, 1.0, 0.0)])
  scene = scene_of(mirrors)
  expect is_on_neighbor(scene, :top, 0, mirror_choices(scene, :top, 0)[0].at)
  expect not is_on_neighbor(scene, :top, 0, arrange(scene, :top)[0].at)
}

test "in a crowd, every obstacle and each label that fits is on the panel" (seed: u64, view: View) {
  var rng = random.new(seed)
  listed = List.filled_by(rng.below(40), at => {
    corner = [0, 1, 2].map(_ => between(edit rng, -900.0, 900.0))
    from = [corner[0], corner[1], corner[2]]
    to = [from[0] + 50.0, from[1], from[2] + rng.float() * 400.0]
    if at % 2 == 0 { box(from, to) } else { rod(from, to, rng.float() * 900.0) }
  })

  scene = scene_of(up_and_over(), setup_with(0.0, listed))
  outlines = shapes_in(shown(scene, view), "obstacle")
  expect outlines.size == listed.size and outlines.all(points => points.all(is_on_panel))

  labels = arrange(scene, view)
  for at, label in labels {
    expect is_on_panel(label.at - label_size / 2.0) and is_on_panel(label.at + label_size / 2.0)
    expect labels[..at].all(other => is_clear(label.at, other.at))
  }
}
