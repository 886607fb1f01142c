import random
import vectors { vec3 }
import ../frame
import ../helpers { any_folds, entering, fold, is_near, mirrors_for, real_ray, text_of }
import ../report

test "each view is under its own title, with the top above the front and the side beside it" {
  (view, title, corner) = each(
    (View.top, "Top", "10.0,10.0"),
    (View.front, "Front", "10.0,400.0"),
    (View.side, "Side", "520.0,400.0"),
  )
  mirrors = mirrors_for([fold(0.0, 0.0, 1.0), fold(0.0, 1.0, 0.0)])
  traced = path.follow(entering(), mirrors)
  drawing = draw(traced, mirrors)
  panel_text = drawing.split_text("<g class='view' ")
      .first_where(text => text.contains(">{title}<"))
    else panic("it has a panel")

  shapes = text_of(views.draw(Scene.new(traced, mirrors), view))
  expect panel_text.starts_with("transform='translate({corner})'") and panel_text.contains(shapes)
}

test "only a sheet with a hole has the holes' style, and it shows the hole in each view" {
  var mirrors = mirrors_for([fold(0.0, 0.0, 1.0), fold(0.0, 1.0, 0.0)])
  expect not draw(path.follow(entering(), mirrors), mirrors).contains("hole")

  mirrors[1].hole_diameter = 10.0
  drawing = draw(path.follow(entering(), mirrors), mirrors)
  expect drawing.contains(".hole \{") and drawing.count("class='hole'") == 3
  expect drawing.contains(">Missed: the ray passes through its hole<")
}

test "real rays show the picture as it's given, or both outputs have a caution" (seed: u64) {
  var rng = random.new(seed)
  mirrors = mirrors_for(any_folds(edit rng))
  traced = path.follow(entering(), mirrors)
  cautions = [report.text(traced), draw(traced, mirrors)].map(output => output.count("Caution:"))

  carried = traced.leaving.frame
  is_as_given = [(vec3(0.0, 0.0, 1.0), carried.up), (vec3(0.0, -1.0, 0.0), carried.right)].all(
    ((start, given)) => {
      ray = real_ray(start, mirrors)
      on_screen = ray.at + ray.heading * 1000.0 - traced.leaving.position
      is_near(frame.across(on_screen, carried.forward), given)
    }
  )
  expect cautions == if is_as_given { [0, 0] } else { [1, 1] }
}

test "a beam that's lost after a curved mirror gets no caution" {
  var mirrors = mirrors_for([fold(0.0, 0.0, 1.0, 0.001), fold(0.0, 1.0, 0.0)])
  mirrors[1].hole_diameter = 10.0
  traced = path.follow(entering(), mirrors)
  expect traced.hits.size == 1
  expect not (report.text(traced) + draw(traced, mirrors)).contains("Caution")
}
