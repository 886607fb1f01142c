// Directions in a plane, which the drawing's round shapes and labels are laid out by.
import vectors { Vec2, vec2 }
import extra/space

// Returns unit vectors that are evenly spaced around a whole turn, starting along x.
pub fn ring(count: Int) -> List<Vec2<F64>> {
  List.filled_by(count, step => space.direction_from_degrees(F64(step) * (360.0 / F64(count))))
}

// These have enough points for anything round in a view. The half has both of its ends.
pub const circle: List<Vec2<F64>> = ring(36)
pub const half_circle: List<Vec2<F64>> = circle[..=circle.size / 2]

// What's seen end on has no heading, and any will do.
pub fn heading_of(offset: Vec2<F64>) -> Vec2<F64> { offset.normalize() else vec2(0.0, -1.0) }

expect ring(4) == [vec2(1.0, 0.0), vec2(0.0, 1.0), vec2(-1.0, 0.0), vec2(0.0, -1.0)]
expect half_circle.first() == vec2(1.0, 0.0) and half_circle.last() == vec2(-1.0, 0.0)
