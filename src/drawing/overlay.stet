// Draws what the clearance check adds to a view: the obstacles, the faults and the beam's width.
import markup
import vectors { vec2 }
import extra/space
import ../clearance { Clearance }
import ../leg { Leg }
import ../solid { Obstacle }
import ./outline
import ./plane { heading_of }
import ./scene { Scene, View }
import ./svg { Point }

pub fn draw(scene: Scene, view: View) -> List<Html> {
  var shapes = obstacle_shapes(scene, view)
  if scene.outcome is :checked(_, found) { shapes.append(fault_shapes(scene, view, found)) }
  shapes.append(width_shapes(scene, view))
  shapes
}

// The largest go first, so that they don't hide the rest.
fn obstacle_shapes(scene: Scene, view: View) -> List<Html> {
  if scene.obstacles().is_empty() { return [] }

  outlines = scene.obstacles()
    .sorted_by(obstacle => -view.flatten(obstacle.bounds().size()).length())
    .map(obstacle => svg.polygon("obstacle", obstacle_outline(scene, view, obstacle)))
  specks = scene.obstacles().filter_map(obstacle => speck(scene, view, obstacle.bounds()))
  [svg.group("obstacles", vec2(0.0, 0.0), outlines + specks)]
}

// An obstacle that's too small to see gets a dot as well.
fn speck(scene: Scene, view: View, bounds: space.Bounds<F64>) -> Html? {
  if view.flatten(bounds.size()).length() * scene.pixels_per_mm >= 3.0 { return none }

  center = scene.place(view, bounds.center())
  svg.line("speck", [center, center])
}

pub fn obstacle_outline(scene: Scene, view: View, obstacle: Obstacle) -> List<Point> {
  match obstacle {
    :box(bounds) => {
      (low, high) = (scene.place(view, bounds.low), scene.place(view, bounds.high))
      [low, vec2(high.x, low.y), high, vec2(low.x, high.y)]
    }
    :rod(rod) => {
      (from, to) = (scene.place(view, rod.from), scene.place(view, rod.to))
      aside = heading_of(to - from).perpendicular() * (rod.diameter / 2.0 * scene.pixels_per_mm)
      plane.half_circle.map(turn => from + aside.rotate(turn))
        + plane.half_circle.map(turn => to + (aside * -1.0).rotate(turn))
    }
  }
}

// The shapes are opaque and their group isn't, so that they don't darken where they overlap.
fn width_shapes(scene: Scene, view: View) -> List<Html> {
  if scene.legs.is_empty() { return [] }

  [svg.group("widths", vec2(0.0, 0.0), scene.legs.flat_map(run => leg_width(scene, view, run)))]
}

// Draws a leg as a round tube of its width. Its ends are all that shows from end on.
fn leg_width(scene: Scene, view: View, run: Leg) -> List<Html> {
  forward = run.start.frame.forward
  heading = heading_of(view.flatten(forward))
  squash = forward.dot(view.toward_reader()).abs()
  ends = [0.0, run.length].map(along => plane.circle.map(turn => {
    tube_point(scene, view, run, along, vec2(turn.x * squash, turn.y).rotate(heading))
  }))

  stations = [0.0] + stations_after(scene, run, 0.0, run.length)
  aside = heading.perpendicular()
  band = stations.map(along => tube_point(scene, view, run, along, aside))
    + stations.reversed().map(along => tube_point(scene, view, run, along, aside * -1.0))
  [svg.polygon("width", band)] + ends.map(end => svg.polygon("width end", end))
}

// The offset is from the central ray, in half widths.
fn tube_point(scene: Scene, view: View, run: Leg, along: F64, offset: Point) -> Point {
  scene.place(view, run.point_at(along))
    + offset * (run.width_at(along) / 2.0 * scene.pixels_per_mm)
}

// Returns enough places along a leg for straight lines to follow its width, even through a focus.
fn stations_after(scene: Scene, run: Leg, from: F64, to: F64) -> List<F64> {
  middle = (from + to) / 2.0
  sag = (run.width_at(from) + run.width_at(to)) / 2.0 - run.width_at(middle)
  if sag * scene.pixels_per_mm <= 0.2 { return [to] }

  stations_after(scene, run, from, middle) + stations_after(scene, run, middle, to)
}

// These go over all the mirrors, so that one in front or a second pass can't hide a clipped rim.
fn fault_shapes(scene: Scene, view: View, checked: Clearance) -> List<Html> {
  var shapes = List<Html>()
  for at, found in checked.rims {
    if not found.passes() {
      shapes.push(svg.polygon("clipped", scene.place_all(view, outline.rim(scene.mirrors[at]))))
    }
  }

  for at, found in checked.legs {
    if found is some(nearest) and nearest.is_blocked() {
      shapes.push(blocked_line(scene, view, at))
    }
  }

  if checked.is_too_wide { shapes.push(blocked_line(scene, view, checked.legs.size)) }
  shapes
}

fn blocked_line(scene: Scene, view: View, at: Int) -> Html {
  stretch = scene.stretch(at)
  svg.line("blocked", [scene.place(view, stretch.start.position), scene.place(view, stretch.end)])
}
