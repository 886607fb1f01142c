// Values and comparisons that several modules' tests share.
import markup
import random { Rng }
import vectors { Vec2, vec2, vec3 }
import extra/space
import ./clearance { Setup }
import ./frame { Direction, Frame, Vector }
import ./mirror { Mirror }
import ./path { Beam, Trace }
import ./solid { Obstacle, Rod }

pub fn toward(x: F64, y: F64, z: F64) -> Direction {
  frame.direction_of(vec3(x, y, z)) else panic("a test's direction is zero")
}

pub fn is_near(a: Vector, b: Vector, tolerance: F64 = 1e-9) -> Bool {
  (a - b).length() <= tolerance
}

// Looks along x, with z up.
pub fn along_x() -> Frame {
  Frame.squared(toward(1.0, 0.0, 0.0), toward(0.0, 0.0, 1.0), is_right_handed: true)
}

// A direction for a test to generate.
pub data Heading { x: i8, y: i8, z: i8 } where x != 0 or y != 0 or z != 0

pub fn Heading.direction(self) -> Direction { toward(F64(@x), F64(@y), F64(@z)) }

// Generated values lean toward ties, such as a ray exactly on a rim, where rounding lets a model
// and the code differ. These two are spread evenly, and each tie has a test of its own.
pub fn between(edit rng: Rng, low: F64, high: F64) -> F64 { low + (high - low) * rng.float() }

pub fn any_direction(edit rng: Rng) -> Direction {
  toward(rng.float() - 0.5, rng.float() - 0.5, rng.float() - 0.5)
}

// Starts at the origin.
pub fn entering() -> Beam { Beam { position: vec3(0.0, 0.0, 0.0), frame: along_x() } }

// A mirror that sends the beam off in a new direction.
pub data Fold { to: Direction, curvature: F64 = 0.0, distance: F64 = 100.0 }

pub fn fold(x: F64, y: F64, z: F64, curvature: F64 = 0.0, distance: F64 = 100.0) -> Fold {
  Fold { to: toward(x, y, z), curvature, distance }
}

// Places and aims a mirror for each fold of the entering beam. It leaves out a fold that would
// barely turn the beam, since no mirror does that.
pub fn mirrors_for(folds: [Fold]) -> List<Mirror> {
  var mirrors = List<Mirror>(), center = entering().position, forward = along_x().forward
  for each_fold in folds {
    if each_fold.to.dot(forward) > 0.9 { continue }
    center = center + forward * each_fold.distance
    facing = frame.direction_of(each_fold.to - forward) else panic("the beam turns")
    mirrors.push(Mirror { center, facing, diameter: 25.4, curvature: each_fold.curvature })
    forward = each_fold.to
  }

  mirrors
}

// A periscope that lifts the beam by 100 mm, and turns it to the left.
pub fn up_and_over() -> List<Mirror> { mirrors_for([fold(0.0, 0.0, 1.0), fold(0.0, 1.0, 0.0)]) }

// It's 60 mm across and 10 mm deep, and faces back along x.
pub fn bowl() -> Mirror {
  Mirror {
    center: vec3(100.0, 0.0, 0.0),
    facing: toward(-1.0, 0.0, 0.0),
    diameter: 60.0,
    curvature: 0.02,
  }
}

pub fn trace_of(folds: [Fold]) -> Trace { path.follow(entering(), mirrors_for(folds)) }

// A real ray is a model that knows nothing of frames or wavefronts.
pub data Ray { at: Vector, heading: Vector }

pub fn real_ray(start: Vector, mirrors: [Mirror]) -> Ray {
  var at = start, heading = vec3(1.0, 0.0, 0.0)
  for each_mirror in mirrors {
    var normal: Vector = each_mirror.facing
    if each_mirror.curvature == 0.0 {
      at = at + heading * ((each_mirror.center - at).dot(normal) / heading.dot(normal))
    } else {
      radius = 1.0 / each_mirror.curvature
      middle = each_mirror.center + normal * radius
      closest = at + heading * (middle - at).dot(heading)
      half_chord = (radius * radius - (closest - middle).length_squared()).sqrt()
      at = closest + heading * half_chord.copysign(radius)
      normal = (middle - at) / radius
    }

    heading = heading - normal * (2.0 * heading.dot(normal))
  }

  Ray { at, heading }
}

pub type Fate = reflected | missed | fell_into_hole | struck_back | struck_twice

// Follows a real ray to a curved mirror, from far back along its line.
pub fn fate_of(ray: Ray, curved: Mirror) -> Fate {
  radius = 1.0 / curved.curvature
  middle = curved.center + curved.facing * radius
  closest = ray.at + ray.heading * (middle - ray.at).dot(ray.heading)
  half_chord = (radius * radius - (closest - middle).length_squared()).sqrt()
  landed = [closest - ray.heading * half_chord, closest + ray.heading * half_chord].first_where(
    point => is_on_cap(point, curved, curved.diameter)
  ) else return :missed

  if is_on_cap(landed, curved, curved.hole_diameter) { return :fell_into_hole }

  normal = (middle - landed) / radius
  if normal.dot(ray.heading) >= 0.0 { return :struck_back }

  // The reflected ray's line meets the sphere in one more place.
  leaving = ray.heading - normal * (2.0 * ray.heading.dot(normal))
  chord = 2.0 * (middle - landed).dot(leaving)
  is_again = chord > 0.0 and is_on_cap(landed + leaving * chord, curved, curved.diameter)
  if is_again { :struck_twice } else { :reflected }
}

// Whether a point of a mirror's sphere is in the part of this diameter around the mirror's center.
fn is_on_cap(point: Vector, curved: Mirror, diameter: F64) -> Bool {
  offset = point - curved.center
  offset.dot(curved.facing) * curved.curvature < 1.0
    and offset.cross(curved.facing).length() < diameter / 2.0
}

// Returns a mirror that's 25.4 mm across, from shallow to a hemisphere, and drilled half the time.
// It's somewhere near a ray, 100 mm along it, and may face any way but straight away.
pub fn any_curved_mirror(edit rng: Rng, ray: Ray) -> Mirror {
  radius = 12.7 * 100.0.pow(rng.float().powi(3))
  Mirror {
    center: ray.at + ray.heading * 100.0 + any_direction(edit rng) * between(edit rng, 0.0, 10.0),
    facing: frame.direction_of(any_direction(edit rng) - ray.heading * between(edit rng, 0.0, 2.0))
      else panic("they don't cancel"),
    diameter: 25.4,
    curvature: if rng.below(2) == 0 { 1.0 / radius } else { -1.0 / radius },
    hole_diameter: if rng.below(2) == 0 { 0.0 } else { between(edit rng, 0.5, 12.0) },
  }
}

// Up to four folds, curved either way or flat.
pub fn any_folds(edit rng: Rng) -> List<Fold> {
  List.filled_by(rng.below(5), _ => Fold {
    to: any_direction(edit rng),
    curvature: if rng.below(3) == 0 { 0.0 } else { between(edit rng, -0.005, 0.01) },
    distance: between(edit rng, 30.0, 200.0),
  })
}

pub fn setup_with(
  beam_diameter: F64,
  obstacles: [Obstacle] = [],
  exit_length: F64 = 100.0,
) -> Setup {
  Setup { beam_diameter, exit_length, obstacles }
}

pub fn box(low: [F64; 3], high: [F64; 3]) -> Obstacle {
  :box(space.Bounds { low: vector_of(low), high: vector_of(high) })
}

pub fn rod(from: [F64; 3], to: [F64; 3], diameter: F64) -> Obstacle {
  :rod(Rod { from: vector_of(from), to: vector_of(to), diameter })
}

fn vector_of(parts: [F64; 3]) -> Vector { vec3(parts[0], parts[1], parts[2]) }

pub fn text_of(shapes: [Html]) -> Text { shapes.map(shape => shape.xml()).join("") }

// Reads back the points of each line or polygon in a drawing that has just this class.
pub fn shapes_in(drawing: Str, class: Str) -> List<List<Vec2<F64>>> {
  drawing.split_text("class='{class}' points='")
    .list()[1..]
    .map(rest => points_of(rest.cut('\'').0))
}

// Reads back the outline and the hole of the one pierced shape that has this class.
pub fn loops_in(drawing: Str, class: Str) -> List<List<Vec2<F64>>> {
  [_, rest] =
    drawing.split_text("<path class='{class}' fill-rule='evenodd'").list() else panic("there's one")
  rest.cut('/').0.split('M').list()[1..].map(points => points_of(points.cut('Z').0))
}

fn points_of(pairs: Str) -> List<Vec2<F64>> { pairs.words().map(point_of) }

fn point_of(pair: Str) -> Vec2<F64> {
  [x, y] = pair.split(',').filter_map(number => number.to_float()) else panic("it's a pair")
  vec2(x, y)
}

// A drawing's coordinates are rounded to a tenth of a pixel.
pub fn is_drawn_at(point: Vec2<F64>, expected: Vec2<F64>) -> Bool {
  (point - expected).max_abs_component() <= 0.051
}
