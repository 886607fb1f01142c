// Draws a view's axes and its scale bar, in the panel's lower corners.
import markup
import vectors { vec2 }
import ./scene { Scene, View, panel_size }
import ./svg

const axis_names = ["x", "y", "z"]

pub fn draw(scene: Scene, view: View) -> List<Html> { axes(view) + scale_bar(scene) }

fn axes(view: View) -> List<Html> {
  corner = vec2(16.0, panel_size.y - 16.0)
  [
    svg.arrow("guide", corner, corner + vec2(26.0, 0.0)),
    svg.text("axis", corner + vec2(30.0, 4.0), axis_names[view.rightward]),
    svg.arrow("guide", corner, corner - vec2(0.0, 26.0)),
    svg.text("axis centered", corner - vec2(0.0, 32.0), axis_names[view.upward]),
  ]
}

fn scale_bar(scene: Scene) -> List<Html> {
  length = round_length(120.0 / scene.pixels_per_mm)
  right = panel_size - vec2(16.0, 16.0)
  left = right - vec2(length * scene.pixels_per_mm, 0.0)
  tick = vec2(0.0, 5.0)
  [
    svg.line("guide scale", [left - tick, left, right, right - tick]),
    svg.text("centered", left.mix(right, 0.5) - tick, "{length.without_exponent()} mm"),
  ]
}

// Rounds down to 1, 2 or 5 times a power of ten.
fn round_length(limit: F64) -> F64 {
  exponent = limit.log10().floor().to_int() else panic("a scene has some size")
  leading = limit / F64.from_decimal(1, exponent)
  F64.from_decimal(if leading >= 5.0 { 5 } else if leading >= 2.0 { 2 } else { 1 }, exponent)
}
