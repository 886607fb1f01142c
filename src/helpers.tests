// Values and comparisons that several modules' tests share.
import vectors { vec3 }
import ./frame { Direction, Frame, Vector }

pub fn toward(x: F64, y: F64, z: F64) -> Direction {
  frame.direction_of(vec3(x, y, z)) else panic("a test's direction is zero")
}

pub fn is_near(a: Vector, b: Vector, tolerance: F64 = 1e-9) -> Bool {
  (a - b).length() <= tolerance
}

// Looks along x, with z up.
pub fn along_x() -> Frame {
  Frame.squared(toward(1.0, 0.0, 0.0), toward(0.0, 0.0, 1.0), is_right_handed: true)
}

// A direction for a test to generate.
pub data Heading { x: i8, y: i8, z: i8 } where x != 0 or y != 0 or z != 0

pub fn Heading.direction(self) -> Direction { toward(F64(@x), F64(@y), F64(@z)) }
