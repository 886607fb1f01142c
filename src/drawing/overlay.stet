// What the clearance check adds to a view.
part of views

// The largest go first, so that they don't hide the rest.
fn Scene.obstacle_shapes(self, view: View) -> List<Html> {
  if @obstacles().is_empty() { return [] }

  outlines = @obstacles()
    .sorted_by(obstacle => -view.flatten(obstacle.bounds().size()).length())
    .map(obstacle => svg.polygon("obstacle", @obstacle_outline(view, obstacle)))
  specks = @obstacles().filter_map(obstacle => @speck(view, obstacle.bounds()))
  [svg.group("obstacles", vec2(0.0, 0.0), outlines + specks)]
}

// An obstacle that's too small to see gets a dot as well.
fn Scene.speck(self, view: View, bounds: space.Bounds<F64>) -> Html? {
  if view.flatten(bounds.size()).length() * @pixels_per_mm >= 3.0 { return none }

  center = @place(view, bounds.center())
  svg.line("speck", [center, center])
}

fn Scene.obstacle_outline(self, view: View, obstacle: Obstacle) -> List<Point> {
  match obstacle {
    :box(bounds) => {
      (low, high) = (@place(view, bounds.low), @place(view, bounds.high))
      [low, vec2(high.x, low.y), high, vec2(low.x, high.y)]
    }
    :rod(rod) => {
      (from, to) = (@place(view, rod.from), @place(view, rod.to))
      aside = heading_of(to - from).perpendicular() * (rod.diameter / 2.0 * @pixels_per_mm)
      plane.half_circle.map(turn => from + aside.rotate(turn))
        + plane.half_circle.map(turn => to + (aside * -1.0).rotate(turn))
    }
  }
}

// Returns places around an obstacle, starting away from the middle, where there's most room.
fn Scene.obstacle_label_choices(self, view: View, at: Int) -> List<Label> {
  outward = heading_of(view.flatten(@obstacles()[at].bounds().center() - @center))
  labels_around("O{at + 1}", @obstacle_outline(view, @obstacles()[at]), outward)
}

// The shapes are opaque and their group isn't, so that they don't darken where they overlap.
fn Scene.width_shapes(self, view: View) -> List<Html> {
  if @legs.is_empty() { return [] }

  [svg.group("widths", vec2(0.0, 0.0), @legs.flat_map(run => @leg_width(view, run)))]
}

// Draws a leg as a round tube of its width. Its ends are all that shows from end on.
fn Scene.leg_width(self, view: View, run: Leg) -> List<Html> {
  forward = run.start.frame.forward
  heading = heading_of(view.flatten(forward))
  squash = forward.dot(view.toward_reader()).abs()
  ends = [0.0, run.length].map(along => plane.circle.map(turn => {
    @tube_point(view, run, along, vec2(turn.x * squash, turn.y).rotate(heading))
  }))

  stations = [0.0] + @stations_after(run, 0.0, run.length)
  aside = heading.perpendicular()
  band = stations.map(along => @tube_point(view, run, along, aside))
    + stations.reversed().map(along => @tube_point(view, run, along, aside * -1.0))
  [svg.polygon("width", band)] + ends.map(end => svg.polygon("width end", end))
}

// The offset is from the central ray, in half widths.
fn Scene.tube_point(self, view: View, run: Leg, along: F64, offset: Point) -> Point {
  @place(view, run.point_at(along)) + offset * (run.width_at(along) / 2.0 * @pixels_per_mm)
}

// Returns enough places along a leg for straight lines to follow its width, even through a focus.
fn Scene.stations_after(self, run: Leg, from: F64, to: F64) -> List<F64> {
  middle = (from + to) / 2.0
  sag = (run.width_at(from) + run.width_at(to)) / 2.0 - run.width_at(middle)
  if sag * @pixels_per_mm <= 0.2 { return [to] }

  @stations_after(run, from, middle) + @stations_after(run, middle, to)
}

// These go over all the mirrors, so that one in front or a second pass can't hide a clipped rim.
fn Scene.fault_shapes(self, view: View, checked: Clearance) -> List<Html> {
  var shapes = List<Html>()
  for at, found in checked.rims {
    if not found.passes() {
      shapes.push(svg.polygon("clipped", @place_all(view, outline.rim(@mirrors[at]))))
    }
  }

  for at, found in checked.legs {
    if found is some(nearest) and nearest.is_blocked() { shapes.push(@blocked_line(view, at)) }
  }

  if checked.is_too_wide { shapes.push(@blocked_line(view, checked.legs.size)) }
  shapes
}

fn Scene.blocked_line(self, view: View, at: Int) -> Html {
  stretch = @stretch(at)
  svg.line("blocked", [@place(view, stretch.start.position), @place(view, stretch.end)])
}
