// Draws each mirror's face, its back and its hole.
import markup
import vectors { vec2 }
import ../mirror { Mirror }
import ./outline
import ./scene { Scene, View }
import ./svg

// The furthest go first, so that nearer ones cover them.
pub fn draw(scene: Scene, view: View) -> List<Html> {
  List
    .filled_by(scene.mirrors.size, at => at)
    .sorted_by(at => scene.mirrors[at].center.dot(view.toward_reader()))
    .map(at => mirror_shape(scene, view, at))
}

fn mirror_shape(scene: Scene, view: View, at: Int) -> Html {
  drawn = scene.mirrors[at]
  rim = scene.place_all(view, outline.rim(drawn))
  face = svg.pierced("face", rim, scene.place_all(view, outline.hole_rim(drawn)))
  curves = outline.profile(drawn, view.toward_reader())
    .map(piece => svg.line("profile", scene.place_all(view, piece)))

  // The backing is a few pixels behind the deepest part of the face, to show which side reflects.
  depth = max(drawn.outer_rim().sag, 0.0) * scene.pixels_per_mm + 3.0
  shift = view.flatten(drawn.facing) * depth
  backing = svg.pierced(
    "backing",
    rim.map(point => point - shift),
    outline.backing_hole(drawn).map(point => scene.place(view, point) - shift),
  )

  is_face_seen = drawn.facing.dot(view.toward_reader()) >= 0.0
  layers = if is_face_seen { [backing, face] + curves } else { [face] + curves + [backing] }
  state = if at < scene.traced.hits.size {
    "hit"
  } else if at == scene.traced.hits.size {
    "missed"
  } else {
    "unreached"
  }

  svg.group("mirror {state}", vec2(0.0, 0.0), layers)
}

pub fn holes(scene: Scene, view: View) -> List<Html> {
  scene.mirrors.filter_map(drawn => hole_shape(scene, view, drawn))
}

// A hole that's too small to see is a dot.
fn hole_shape(scene: Scene, view: View, drawn: Mirror) -> Html? {
  rim = scene.place_all(view, outline.hole_rim(drawn))
  if rim.is_empty() { return none }
  if drawn.hole_diameter * scene.pixels_per_mm >= 3.0 { return svg.polygon("hole", rim) }

  center = scene.place(view, drawn.center)
  svg.line("pinhole", [center, center])
}
