// Lays the three views out on one sheet, in third-angle projection, with a summary in the
// spare corner.
import markup
import vectors { vec2 }
import ../clearance { Outcome }
import ../mirror { Mirror }
import ../path { Trace }
import ./scene { Scene, View, panel_size }
import ./summary
import ./svg { Point }
import ./views

const gutter = 10.0

table cell_of(view: View) -> Point {
  :top   => vec2(0.0, 0.0)
  :front => vec2(0.0, 1.0)
  :side  => vec2(1.0, 1.0)
}

pub fn draw(traced: Trace, mirrors: [Mirror], outcome: Outcome = :not_asked) -> Text {
  scene = Scene.new(traced, mirrors, outcome)
  panels = View.all.map(view => panel(view.title, cell_of(view), views.draw(scene, view)))
  summary_panel =
    panel("Image, looking along the beam", vec2(1.0, 0.0), summary.draw(traced, outcome))
  var styles = List<Html>()
  if outcome is not :not_asked { styles.push(svg.overlay_style) }
  if mirrors.any(drawn => drawn.has_hole()) { styles.push(svg.holes_style) }
  svg.document(corner_of(vec2(2.0, 2.0)), styles + panels + [summary_panel])
}

fn panel(title: Str, cell: Point, shapes: [Html]) -> Html {
  border = svg.rectangle("panel", vec2(0.0, 0.0), panel_size)
  heading = svg.text("title", vec2(14.0, 24.0), title)
  svg.group("view", corner_of(cell), [border, heading] + shapes)
}

fn corner_of(cell: Point) -> Point {
  gutters = vec2(gutter, gutter)
  gutters + cell * (panel_size + gutters)
}
