// The lines that a mirror is drawn with, as points in space.
import ../frame { Vector }
import ../mirror { Mirror }
import ./plane

pub fn rim(drawn: Mirror) -> List<Vector> {
  circle(drawn.rim_center(), drawn.facing, drawn.diameter)
}

pub fn hole_rim(drawn: Mirror) -> List<Vector> {
  bore(drawn, drawn.center + drawn.facing * drawn.sag(drawn.hole_diameter / 2.0))
}

// Returns the hole's outline around a point of the axis, or no points if there's no hole.
pub fn bore(drawn: Mirror, middle: Vector) -> List<Vector> {
  if drawn.has_hole() { circle(middle, drawn.facing, drawn.hole_diameter) } else { [] }
}

fn circle(middle: Vector, axis: Vector, diameter: F64) -> List<Vector> {
  first = axis.unit_perpendicular() else panic("a mirror faces some way")
  second = axis.cross(first)
  plane.circle.map(turn => {
    offset = turn * (diameter / 2.0)
    middle + first * offset.x + second * offset.y
  })
}

// A mirror that's flat, or seen face on, has one piece with no points. That's written as an empty
// line, which shows nothing. With no pieces, the picture would be the same but not the file's
// bytes.
const no_curve: List<List<Vector>> = [[]]

// Returns the section of a curved mirror that shows its curve best, in two pieces if there's a
// hole.
pub fn profile(drawn: Mirror, toward_reader: Vector) -> List<List<Vector>> {
  if drawn.curvature == 0.0 { return no_curve }

  sideways = frame.direction_of(drawn.facing.cross(toward_reader)) else return no_curve
  (inner, outer) = (drawn.hole_diameter / 2.0, drawn.diameter / 2.0)

  // Rounding mustn't step past a hemisphere's rim, where there's no sag.
  half = List.filled_by(7, step => min(inner + F64(step) / 6.0 * (outer - inner), outer))
  other_half = half.reversed().map(from_axis => -from_axis)
  pieces: List<List<F64>> = if drawn.has_hole() {
    [other_half, half]
  } else {
    [other_half + half[1..]]
  }

  pieces.map(
    piece => piece.map(
      from_axis => drawn.center + sideways * from_axis + drawn.facing * drawn.sag(from_axis)
    )
  )
}
