// Draws a letter F as it enters and as it leaves, since an F shows any turn or flip.
import markup
import vectors { vec2 }
import extra/space
import ../clearance { Outcome }
import ../focus
import ../image { Image }
import ../path { Trace }
import ../report
import ./plane
import ./scene { panel_size }
import ./svg { Point }

const middle = panel_size.x / 2.0
const field_radius = 82.0

const letter = [
  (-20.0, 34.0),
  (-20.0, -34.0),
  (24.0, -34.0),
  (24.0, -22.0),
  (-7.0, -22.0),
  (-7.0, -6.0),
  (16.0, -6.0),
  (16.0, 6.0),
  (-7.0, 6.0),
  (-7.0, 34.0),
]

// How a picture is flipped left to right, and then turned clockwise.
data Pose { is_mirrored: Bool = false, degrees: F64 = 0.0 }

fn Pose.of(seen: Image) -> Pose {
  Pose { is_mirrored: seen.is_mirrored, degrees: seen.rotation.degrees() }
}

// With y down, a positive angle turns clockwise.
fn Pose.apply(self, point: Point) -> Point {
  flipped = if @is_mirrored { vec2(-point.x, point.y) } else { point }
  flipped.rotate(space.direction_from_degrees(@degrees))
}

pub fn draw(traced: Trace, outcome: Outcome = :not_asked) -> List<Html> {
  // A layout may have its right on the viewer's left, and then that arrow starts out there.
  side = if traced.entering.frame.is_right_handed() { 1.0 } else { -1.0 }
  var shapes = [field("Entering", 135.0, Pose {}, side)] + legend() + overlay_legend(outcome)

  if traced.stop is some(stop) {
    shapes.push(svg.text("centered", vec2(365.0, 139.0), "No image"))
    shapes.append(
      verdict("Stopped at mirror {stop.index}", "Missed: {report.miss_text(stop.reason)}")
    )
  }

  if image.seen_after(traced) is some(seen) and focus.after(traced) is some(found) {
    shapes.push(field("Leaving", 365.0, Pose.of(seen), side))
    if seen.needs_caution { shapes.append(caution()) }
    shapes.append(verdict(headline(seen), "Astigmatism: {report.astigmatism_text(found)}"))
  }

  if outcome is :checked(_, found) {
    word = report.verdict_text(found)
    shapes.push(svg.text("verdict centered {word}", vec2(middle, 330.0), "Clearance: {word}"))
  }

  shapes
}

fn field(caption: Str, x: F64, pose: Pose, side: F64) -> Html {
  edge = plane.ring(72).map(turn => turn * field_radius)
  svg.group("picture", vec2(x, 135.0), [
    svg.polygon("field", edge),
    svg.line("zero", [vec2(0.0, -field_radius), vec2(0.0, field_radius)]),
    svg.polygon("letter", letter.map(((across, down)) => pose.apply(vec2(across, down)))),
    svg.arrow("up", pose.apply(vec2(0.0, -44.0)), pose.apply(vec2(0.0, -76.0))),
    svg.arrow("right", pose.apply(vec2(44.0 * side, 0.0)), pose.apply(vec2(76.0 * side, 0.0))),
    svg.text("centered", vec2(0.0, field_radius + 18.0), caption),
  ])
}

// This goes under the leaving picture's caption.
fn caution() -> List<Html> {
  [
    svg.text("centered", vec2(365.0, 249.0), "Caution: this is the carried frame;"),
    svg.text("centered", vec2(365.0, 262.0), "curved mirrors can turn or flip the picture"),
  ]
}

fn headline(seen: Image) -> Text {
  turn = "rotated {report.fixed(seen.rotation.degrees(), 3)}° clockwise"
  if seen.is_mirrored { "Mirrored, then {turn}" } else { "Not mirrored, {turn}" }
}

fn verdict(main_line: Str, detail: Str) -> List<Html> {
  [
    svg.text("verdict centered", vec2(middle, 280.0), main_line),
    svg.text("centered", vec2(middle, 303.0), detail),
  ]
}

fn legend() -> List<Html> {
  [
    legend_entry(30.0, "beam", svg.arrow("beam", vec2(0.0, 5.0), vec2(20.0, 5.0))),
    legend_entry(112.0, "up", svg.arrow("up", vec2(0.0, 5.0), vec2(20.0, 5.0))),
    legend_entry(178.0, "right", svg.arrow("right", vec2(0.0, 5.0), vec2(20.0, 5.0))),
    legend_entry(256.0, "mirror's face", swatch("face")),
    legend_entry(376.0, "mirror's back", swatch("backing")),
  ]
}

fn overlay_legend(outcome: Outcome) -> List<Html> {
  match outcome {
    :not_asked => []
    :stopped_early(_) => setup_legend()  // Nothing was checked, so nothing could be marked.
    :checked(_, _) =>
      setup_legend() + [overlay_entry(256.0, "blocked, clipped or too wide", "fault")]
  }
}

fn setup_legend() -> List<Html> {
  [overlay_entry(30.0, "width", "widths"), overlay_entry(112.0, "obstacle", "obstacles obstacle")]
}

fn overlay_entry(x: F64, name: Str, class: Str) -> Html {
  legend_entry(x, name, swatch(class), panel_size.y - 15.0)
}

fn swatch(class: Str) -> Html { svg.rectangle(class, vec2(0.0, 0.0), vec2(20.0, 10.0)) }

fn legend_entry(x: F64, name: Str, sample: Html, y: F64 = panel_size.y - 30.0) -> Html {
  svg.group("legend", vec2(x, y), [sample, svg.text("name", vec2(26.0, 9.0), name)])
}
