// Draws the central ray, and the frame that it carries.
import markup
import ./scene { Scene, Stretch, View }
import ./svg

pub fn draw(scene: Scene, view: View) -> List<Html> {
  central_ray(scene, view) + frame_arrows(scene, view)
}

fn central_ray(scene: Scene, view: View) -> List<Html> {
  corners = [scene.traced.entering.position] + scene.traced.hits.map(hit => hit.contact.point)
  last_class = if scene.traced.stop is none { "beam" } else { "beam lost" }
  [
    svg.line("beam", scene.place_all(view, corners)),
    svg.arrow(
      last_class,
      scene.place(view, scene.traced.leaving.position),
      scene.place(view, scene.end),
    ),
  ]
}

// Shows the carried up and right halfway along each leg.
fn frame_arrows(scene: Scene, view: View) -> List<Html> {
  List.filled_by(scene.traced.hits.size + 1, at => leg_arrows(scene, view, scene.stretch(at)))
}

fn leg_arrows(scene: Scene, view: View, stretch: Stretch) -> Html {
  start = stretch.start
  middle = scene.place(view, start.position.mix(stretch.end, 0.5))
  up = svg.arrow("up", middle, middle + view.flatten(start.frame.up) * 24.0)
  right = svg.arrow("right", middle, middle + view.flatten(start.frame.right) * 24.0)
  "{up}{right}"
}
