// Draws a scene as it looks from one side, with each layer over those before it.
import markup
import ./beam
import ./guides
import ./labels
import ./mirrors
import ./overlay
import ./scene { Scene, View }

pub fn draw(scene: Scene, view: View) -> List<Html> {
  var shapes = mirrors.draw(scene, view)
  shapes.append(overlay.draw(scene, view))
  shapes.append(beam.draw(scene, view))
  shapes.append(mirrors.holes(scene, view))  // Neither a mirror nor the beam may hide a hole.
  shapes.append(labels.draw(scene, view))
  shapes.append(guides.draw(scene, view))
  shapes
}
