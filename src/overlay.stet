// What the clearance check adds to a view.
part of views

// The largest go first, so that they don't hide the rest.
fn Scene.obstacle_shapes(self, view: View) -> List<Html> {
  if @obstacles.is_empty() { return [] }

  outlines = @obstacles
    .sorted_by(obstacle => -view.flatten(obstacle.bounds().size()).length())
    .map(obstacle => svg.polygon("obstacle", @obstacle_outline(view, obstacle)))
  [svg.group("obstacles", vec2(0.0, 0.0), outlines)]
}

fn Scene.obstacle_outline(self, view: View, obstacle: Obstacle) -> List<Point> {
  match obstacle {
    :box(bounds) => {
      (low, high) = (@place(view, bounds.low), @place(view, bounds.high))
      [low, vec2(high.x, low.y), high, vec2(low.x, high.y)]
    }
    :rod(rod) => {
      (from, to) = (@place(view, rod.from), @place(view, rod.to))
      aside = heading_of(to - from).perpendicular() * (rod.diameter / 2.0 * @pixels_per_mm)
      half_circle(from, aside) + half_circle(to, aside * -1.0)
    }
  }
}

fn half_circle(center: Point, start: Point) -> List<Point> {
  List.filled_by(19, step => center + start.rotate(space.direction_from_degrees(F64(step) * 10.0)))
}

// What's seen end on has no heading, and any will do.
fn heading_of(offset: Point) -> Point { offset.normalize() else vec2(0.0, -1.0) }

// Returns places around an obstacle, starting away from the middle, where there's most room.
fn Scene.obstacle_label_choices(self, view: View, at: Int) -> List<Label> {
  outward = heading_of(view.flatten(@obstacles[at].bounds().center() - @center))
  labels_around("O{at + 1}", @obstacle_outline(view, @obstacles[at]), outward)
}
