import ./helpers { entering, fold, mirrors_for }

test "each view is under its own title, with the top above the front and the side beside it" {
  (view, title, corner) = each(
    (View.top, "Top", "10.0,10.0"),
    (View.front, "Front", "10.0,400.0"),
    (View.side, "Side", "520.0,400.0"),
  )
  mirrors = mirrors_for([fold(0.0, 0.0, 1.0), fold(0.0, 1.0, 0.0)])
  traced = path.follow(entering(), mirrors)
  drawing = draw(traced, mirrors)
  panel_text = drawing.split_text("<g class='view' ")
      .first_where(text => text.contains(">{title}<"))
    else panic("it has a panel")

  shapes = Scene.new(traced, mirrors).draw(view).map(shape => shape.xml()).join("")
  expect panel_text.starts_with("transform='translate({corner})'") and panel_text.contains(shapes)
}

test "only a sheet with a hole has the holes' style, and it shows the hole in each view" {
  var mirrors = mirrors_for([fold(0.0, 0.0, 1.0), fold(0.0, 1.0, 0.0)])
  expect not draw(path.follow(entering(), mirrors), mirrors).contains("hole")

  mirrors[1].hole_diameter = 10.0
  drawing = draw(path.follow(entering(), mirrors), mirrors)
  expect drawing.contains(".hole \{") and drawing.count("class='hole'") == 3
  expect drawing.contains(">Missed: the ray passes through its hole<")
}
