// Slow, plain models that follow real rays. They know nothing of frames or wavefronts, and share no
// geometry with the code that they check.
import vectors { vec3 }
import ../frame { Vector }
import ../mirror { Mirror }

pub data Ray { at: Vector, heading: Vector }

pub fn real_ray(start: Vector, mirrors: [Mirror]) -> Ray {
  var at = start, heading = vec3(1.0, 0.0, 0.0)
  for each_mirror in mirrors {
    var normal: Vector = each_mirror.facing
    if each_mirror.curvature == 0.0 {
      at = at + heading * ((each_mirror.center - at).dot(normal) / heading.dot(normal))
    } else {
      radius = 1.0 / each_mirror.curvature
      middle = each_mirror.center + normal * radius
      closest = at + heading * (middle - at).dot(heading)
      half_chord = (radius * radius - (closest - middle).length_squared()).sqrt()
      at = closest + heading * half_chord.copysign(radius)
      normal = (middle - at) / radius
    }

    heading = heading - normal * (2.0 * heading.dot(normal))
  }

  Ray { at, heading }
}

pub type Fate = reflected | missed | fell_into_hole | struck_back | struck_twice

// Follows a real ray to a curved mirror, from far back along its line.
pub fn fate_of(ray: Ray, curved: Mirror) -> Fate {
  radius = 1.0 / curved.curvature
  middle = curved.center + curved.facing * radius
  closest = ray.at + ray.heading * (middle - ray.at).dot(ray.heading)
  half_chord = (radius * radius - (closest - middle).length_squared()).sqrt()
  landed = [closest - ray.heading * half_chord, closest + ray.heading * half_chord].first_where(
    point => is_on_cap(point, curved, curved.diameter)
  ) else return :missed

  if is_on_cap(landed, curved, curved.hole_diameter) { return :fell_into_hole }

  normal = (middle - landed) / radius
  if normal.dot(ray.heading) >= 0.0 { return :struck_back }

  // The reflected ray's line meets the sphere in one more place.
  leaving = ray.heading - normal * (2.0 * ray.heading.dot(normal))
  chord = 2.0 * (middle - landed).dot(leaving)
  is_again = chord > 0.0 and is_on_cap(landed + leaving * chord, curved, curved.diameter)
  if is_again { :struck_twice } else { :reflected }
}

// Whether a point of a mirror's sphere is in the part of this diameter around the mirror's center.
fn is_on_cap(point: Vector, curved: Mirror, diameter: F64) -> Bool {
  offset = point - curved.center
  offset.dot(curved.facing) * curved.curvature < 1.0
    and offset.cross(curved.facing).length() < diameter / 2.0
}
