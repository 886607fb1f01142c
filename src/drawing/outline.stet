// The lines that a mirror is drawn with, as points in space.
import ../frame { Vector }
import ../mirror { Circle, Mirror }
import ./plane

pub fn rim(drawn: Mirror) -> List<Vector> { around(drawn.outer_rim(), drawn.facing) }

// Returns no points if there's no hole.
pub fn hole_rim(drawn: Mirror) -> List<Vector> {
  if drawn.has_hole() { around(drawn.hole_rim(), drawn.facing) } else { [] }
}

// The backing is drawn as a flat copy of the outer rim, so its hole is cut in that rim's plane.
pub fn backing_hole(drawn: Mirror) -> List<Vector> {
  if not drawn.has_hole() { return [] }

  around(Circle { ..drawn.outer_rim(), radius: drawn.hole_rim().radius }, drawn.facing)
}

fn around(circle: Circle, axis: Vector) -> List<Vector> {
  first = axis.unit_perpendicular() else panic("a mirror faces some way")
  second = axis.cross(first)
  plane.circle.map(turn => {
    offset = turn * circle.radius
    circle.center + first * offset.x + second * offset.y
  })
}

// A mirror that's flat, or seen face on, has one piece with no points. That's saved as an empty
// line, which shows nothing. With `[]`, a drawing would look the same, but its bytes would change.
const no_curve: List<List<Vector>> = [[]]

// Returns the section of a curved mirror that shows its curve best, in two pieces if there's a
// hole.
pub fn profile(drawn: Mirror, toward_reader: Vector) -> List<List<Vector>> {
  if drawn.curvature == 0.0 { return no_curve }

  sideways = frame.direction_of(drawn.facing.cross(toward_reader)) else return no_curve
  (inner, outer) = (drawn.hole_rim().radius, drawn.outer_rim().radius)

  // Rounding mustn't step past a hemisphere's rim, where there's no sag.
  half = List.filled_by(7, step => min(inner + F64(step) / 6.0 * (outer - inner), outer))
  other_half = half.reversed().map(from_axis => -from_axis)
  pieces: List<List<F64>> = if drawn.has_hole() {
    [other_half, half]
  } else {
    [other_half + half[1..]]
  }

  pieces.map(
    piece => piece.map(
      from_axis => drawn.center + sideways * from_axis + drawn.facing * drawn.sag(from_axis)
    )
  )
}
