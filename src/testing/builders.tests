// Beams, mirrors and obstacles for tests to start from.
import vectors { vec3 }
import extra/space
import ../clearance { Setup }
import ../frame { Direction, Frame, Vector }
import ../mirror { Mirror }
import ../path { Beam, Trace }
import ../solid { Obstacle, Rod }

pub const root_two = 2.0.sqrt()

pub fn toward(x: F64, y: F64, z: F64) -> Direction {
  frame.direction_of(vec3(x, y, z)) else panic("a test's direction is zero")
}

pub fn is_near(a: Vector, b: Vector, tolerance: F64 = 1e-9) -> Bool {
  (a - b).length() <= tolerance
}

// Looks along x, with z up.
pub fn along_x() -> Frame {
  Frame.squared(toward(1.0, 0.0, 0.0), toward(0.0, 0.0, 1.0), is_right_handed: true)
}

// Starts at the origin.
pub fn entering() -> Beam { Beam { position: vec3(0.0, 0.0, 0.0), frame: along_x() } }

// A mirror that sends the beam off in a new direction.
pub data Fold { to: Direction, curvature: F64 = 0.0, distance: F64 = 100.0 }

pub fn fold(x: F64, y: F64, z: F64, curvature: F64 = 0.0, distance: F64 = 100.0) -> Fold {
  Fold { to: toward(x, y, z), curvature, distance }
}

// Places and aims a mirror for each fold of the entering beam. It leaves out a fold that would
// barely turn the beam, since no mirror does that.
pub fn mirrors_for(folds: [Fold]) -> List<Mirror> {
  var mirrors = List<Mirror>(), center = entering().position, forward = along_x().forward
  for each_fold in folds {
    if each_fold.to.dot(forward) > 0.9 { continue }
    center = center + forward * each_fold.distance
    facing = frame.direction_of(each_fold.to - forward) else panic("the beam turns")
    mirrors.push(Mirror { center, facing, diameter: 25.4, curvature: each_fold.curvature })
    forward = each_fold.to
  }

  mirrors
}

// A periscope that lifts the beam by 100 mm, and turns it to the left.
pub fn up_and_over() -> List<Mirror> { mirrors_for([fold(0.0, 0.0, 1.0), fold(0.0, 1.0, 0.0)]) }

// Stands at the origin, and faces up.
pub fn dish(curvature: F64, diameter: F64 = 12.0, hole_diameter: F64 = 0.0) -> Mirror {
  center = vec3(0.0, 0.0, 0.0)
  Mirror { center, facing: toward(0.0, 0.0, 1.0), diameter, curvature, hole_diameter }
}

// It's 60 mm across and 10 mm deep, and faces back along x.
pub fn bowl() -> Mirror {
  Mirror {
    center: vec3(100.0, 0.0, 0.0),
    facing: toward(-1.0, 0.0, 0.0),
    diameter: 60.0,
    curvature: 0.02,
  }
}

pub fn trace_of(folds: [Fold]) -> Trace { path.follow(entering(), mirrors_for(folds)) }

pub fn setup_with(
  beam_diameter: F64,
  obstacles: [Obstacle] = [],
  exit_length: F64 = 100.0,
) -> Setup {
  Setup { beam_diameter, exit_length, obstacles }
}

pub fn box(low: [F64; 3], high: [F64; 3]) -> Obstacle {
  :box(space.Bounds { low: vector_of(low), high: vector_of(high) })
}

pub fn rod(from: [F64; 3], to: [F64; 3], diameter: F64) -> Obstacle {
  :rod(Rod { from: vector_of(from), to: vector_of(to), diameter })
}

fn vector_of(parts: [F64; 3]) -> Vector { vec3(parts[0], parts[1], parts[2]) }
