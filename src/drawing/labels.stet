// Numbers the mirrors and the obstacles in a view, wherever there's room.
import markup
import vectors { vec2 }
import extra/space
import ./outline
import ./overlay
import ./plane { heading_of }
import ./scene { Scene, View }
import ./svg { Point }

// A short line leads from the name to a point on a mirror's rim, or on an obstacle's outline.
data Label { name: Text, at: Point, on_rim: Point }

fn Label.draw(self) -> Html {
  leader = svg.line("leader", [@on_rim, @on_rim.mix(@at, 0.6)])
  "{leader}{svg.text("label centered", @at + vec2(0.0, 4.0), @name)}"
}

// Two labels' centers are at least this far apart, one way or the other.
const label_size = vec2(34.0, 14.0)

pub fn draw(scene: Scene, view: View) -> List<Html> {
  arrange(scene, view).map(label => label.draw())
}

// In a crowd, a name with no room is left out, so the mirror that was missed goes first.
fn arrange(scene: Scene, view: View) -> List<Label> {
  order = List.filled_by(scene.mirrors.size, at => at).sorted_by(at => at != scene.traced.hits.size)
  var placed = List<Label>()
  for at in order {
    choices =
      mirror_choices(scene, view, at).sorted_by(label => is_on_neighbor(scene, view, at, label.at))
    place_label(edit placed, choices)
  }

  for at in 0..scene.obstacles().size {
    place_label(edit placed, obstacle_choices(scene, view, at))
  }

  placed
}

fn place_label(edit placed: List<Label>, choices: [Label]) {
  if choices.first_where(label => placed.all(other => is_clear(label.at, other.at))) is some(free) {
    placed.push(free)
  }
}

fn is_clear(a: Point, b: Point) -> Bool { ((a - b) / label_size).max_abs_component() >= 1.0 }

// Returns places around a mirror, starting behind it, where the beam isn't.
fn mirror_choices(scene: Scene, view: View, at: Int) -> List<Label> {
  rim = scene.place_all(view, outline.rim(scene.mirrors[at]))
  labels_around("M{at + 1}", rim, heading_of(view.flatten(scene.mirrors[at].facing * -1.0)))
}

// Returns places around an obstacle, starting away from the middle, where there's most room.
fn obstacle_choices(scene: Scene, view: View, at: Int) -> List<Label> {
  outward = heading_of(view.flatten(scene.obstacles()[at].bounds().center() - scene.center))
  labels_around("O{at + 1}", overlay.obstacle_outline(scene, view, scene.obstacles()[at]), outward)
}

fn labels_around(name: Str, points: [Point], first_heading: Point) -> List<Label> {
  [0.0, 45.0, -45.0, 90.0, -90.0, 135.0, -135.0, 180.0].map(degrees => {
    heading = first_heading.rotate(space.direction_from_degrees(degrees))
    on_rim = points.max_by(point => point.dot(heading)) else panic("an outline has points")
    Label { name, at: on_rim + heading * 24.0, on_rim }
  })
}

// Whether a name here could be taken for that of the mirror before or after this one.
fn is_on_neighbor(scene: Scene, view: View, at: Int, spot: Point) -> Bool {
  [at - 1, at + 1].any(beside => {
    neighbor = scene.mirrors.get(beside) else return false
    too_near = neighbor.diameter / 2.0 * scene.pixels_per_mm + label_size.y
    (spot - scene.place(view, neighbor.center)).length() < too_near
  })
}
