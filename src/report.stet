// Puts a trace into words.
import extra/space
import ./clearance { Clearance, Nearest, Outcome, Rim }
import ./focus { FocalLengths, Focus, LineFocus }
import ./frame { Frame, Vector }
import ./image { Image }
import ./mirror { Miss }
import ./path { Hit, Stop, Trace }

pub fn text(traced: Trace, outcome: Outcome = :not_asked) -> Text {
  var lines = List<Text>()
  for at, hit in traced.hits {
    lines.push(hit_line(at + 1, hit))
    if focus.focal_lengths(hit) is some(lengths) { lines.push(curvature_line(lengths)) }
  }

  if not lines.is_empty() { lines.push("") }

  if traced.stop is some(stop) { lines.push("Stopped at {stop_text(stop)}") }
  if image.seen_after(traced) is some(seen) and focus.after(traced) is some(found) {
    lines.append(image_lines(traced, seen))
    if seen.needs_caution {
      lines.push(
        "Caution:      this is the carried frame; curved mirrors can turn or flip the picture"
      )
    }

    lines.push("Astigmatism:  {astigmatism_text(found)}")
    lines.append(focus_lines(found, seen.viewer))
  }

  if outcome is :checked(_, cleared) { lines.append(clearance_lines(cleared)) }

  lines.join("\n") + "\n"
}

fn hit_line(index: Int, hit: Hit) -> Text {
  incidence = space.angle_between(hit.contact.normal, hit.leaving.frame.forward).to_degrees()
  off_center = hit.mirror.off_center(hit.contact.point)
  "Mirror {index}: hit at {triple(hit.contact.point, 3)}, {fixed(off_center, 3)} mm off center, "
    + "incidence {fixed(incidence, 3)}°"
}

fn curvature_line(lengths: FocalLengths) -> Text {
  "  focal length {fixed(lengths.tangential, 3)} mm tangential, {fixed(lengths.sagittal, 3)} mm "
    + "sagittal, adds {fixed(lengths.diopters(), 6)} D of astigmatism"
}

fn stop_text(stop: Stop) -> Text { "mirror {stop.index}: {miss_text(stop.reason)}" }

pub fn miss_text(reason: Miss) -> Text {
  match reason {
    :outside_rim(excess) => "the ray passes {fixed(excess, 3)} mm outside its rim"
    :through_hole => "the ray passes through its hole"
    :back => "the ray strikes its back"
    :never_reached => "it's behind the ray, or edge on to it"
  }
}

fn image_lines(traced: Trace, seen: Image) -> List<Text> {
  leaving = traced.leaving.frame
  [
    "Reflections:  {traced.hits.size}",
    "Direction:    {triple(leaving.forward, 6)}",
    "Image up:     {triple(leaving.up, 6)}",
    "Image right:  {triple(leaving.right, 6)}",
    "Viewer's up:  {triple(seen.viewer.up, 6)}",
    "Mirrored:     {if seen.is_mirrored { "yes" } else { "no" }}",
    "Rotation:     {fixed(seen.rotation.degrees(), 3)}° clockwise, looking along the beam",
  ]
}

fn focus_lines(found: Focus, viewer: Frame) -> List<Text> {
  match found {
    :collimated => ["Focus:        {place_text(none)}"]
    :point(distance) => ["Focus:        {place_text(distance)}"]
    :lines(astigmatism) => [
      "Line focus:   {line_focus_text(astigmatism.first, viewer)}",
      "Line focus:   {line_focus_text(astigmatism.second, viewer)}",
    ]
  }
}

pub fn astigmatism_text(found: Focus) -> Text {
  :lines(astigmatism) = found else return "none"

  var measures = List<Text>()
  if astigmatism.gap() is some(gap) { measures.push("{fixed(gap, 3)} mm between the foci") }
  if astigmatism.diopters() is some(diopters) {
    measures.push("{fixed(diopters, 6)} D at the last mirror")
  }

  if measures.is_empty() { "unbounded" } else { measures.join(", ") }
}

fn line_focus_text(line: LineFocus, viewer: Frame) -> Text {
  slant = image.clockwise_to(line.along, viewer).of_line()
  "{place_text(line.distance)}, lying {fixed(slant.degrees(), 3)}° clockwise"
}

fn place_text(distance: F64?) -> Text {
  millimeters = distance else return "at infinity"
  digits = fixed(millimeters, 3)
  if digits.strip_prefix("-") is some(behind) {
    "{behind} mm behind the last mirror (virtual)"
  } else {
    "{digits} mm after the last mirror"
  }
}

fn clearance_lines(checked: Clearance) -> List<Text> {
  var lines: List<Text> = [""]
  for at, nearest in checked.legs {
    lines.push("Leg {at + 1}: {leg_text(nearest)}")
    if checked.rims.get(at) is some(rim) { lines.push("Rim {at + 1}: {rim_text(rim)}") }
  }

  if checked.is_too_wide { lines.push("Leg {checked.legs.size + 1}: too wide") }
  lines.push("Clearance:    {verdict_text(checked)}")
  lines
}

fn leg_text(found: Nearest?) -> Text {
  nearest = found else return "nothing to clear"
  name = match nearest.thing {
    :obstacle(index) => "obstacle {index}"
    :mirror(index) => "mirror {index}"
  }

  "gap {fixed(nearest.gap, 3)} mm to {name}{if nearest.is_blocked() { ", blocked" } else { "" }}"
}

fn rim_text(rim: Rim) -> Text {
  :measured(width, margin) = rim else return "too oblique"
  "beam {fixed(width, 3)} mm wide, margin {fixed(margin, 3)} mm"
    + if rim.passes() { "" } else { ", clipped" }
}

pub fn verdict_text(checked: Clearance) -> Text {
  if checked.is_clear() { "clear" } else { "fails" }
}

fn triple(v: Vector, places: Int) -> Text {
  "({fixed(v.x, places)}, {fixed(v.y, places)}, {fixed(v.z, places)})"
}

// Like `to_fixed`, but a number that rounds to zero has no sign.
pub fn fixed(number: F64, places: Int) -> Text {
  digits = number.to_fixed(places)
  if digits.to_float() == 0.0 { digits.trim_prefix("-") } else { digits }
}
