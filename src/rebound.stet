// Whether part of a beam that a mirror reflects would meet that mirror again.
//
// If a ray does, so does one that's further from the parallel ray through the sphere's center, on
// the same side, since its chord is shorter. So only the beam's edge has to be searched.
import math { tau }
import vectors { Vec2 }
import extra/space
import ./ellipse { Ellipse }
import ./frame { Vector }
import ./path { Hit }

// The rays arrive parallel, with this cross-section around the central one. The answer only
// means something if the rim's margin passes. Any hole counts as filled.
pub fn strikes_again(hit: Hit, section: Ellipse) -> Bool {
  if hit.mirror.curvature <= 0.0 { return false }

  // The rim counts as a hit, as it does for the trace.
  slack = hit.mirror.slack(hit.arriving.position)
  not stays_above(slack, turn => overshoot(hit, section.radius_at(turn)))
}

// Reflects the ray at this offset from the central one, and follows it until it meets the mirror's
// sphere again. Returns how much further that is from the mirror's center than the rim is.
fn overshoot(hit: Hit, offset: Vector) -> F64 {
  (forward, curvature) = (hit.arriving.frame.forward, hit.mirror.curvature)

  // Working from the hit keeps this accurate as the mirror flattens.
  central_cosine = -hit.contact.normal.dot(forward)
  rise = offset.dot(hit.contact.normal * 2.0 - offset * curvature)
  cosine_squared = central_cosine * central_cosine + curvature * rise

  // The beam reaches the sphere's outline, where rays creep along the surface.
  if cosine_squared <= 0.0 { return 0.0 }

  cosine = cosine_squared.sqrt()
  from_hit = offset + forward * (rise / (cosine + central_cosine))
  normal = hit.contact.normal - from_hit * curvature
  landed = hit.contact.point - hit.mirror.center + from_hit
  again = landed + (forward + normal * (2.0 * cosine)) * (2.0 * cosine / curvature)

  // A margin that passes lets the edge land just past the rim. There it stands for the rays that
  // land on the rim, so the mirror is taken to reach that far.
  again.length() - max(hit.mirror.center_to_rim(), landed.length())
}

// The overshoot has only a few dips around a beam's edge, so each one spans several of these.
const samples = 72

// Whether a value is above the floor all around the unit circle. It closes in on every dip among
// the samples, since the deepest one may have its bottom between two of them.
fn stays_above(floor: F64, value_at: fn(Vec2<F64>) -> F64) -> Bool {
  spacing = tau / F64(samples)
  values = List.filled_by(samples, at => value_at(space.direction(F64(at) * spacing)))
  lowest = values.min() else panic("there are samples")
  highest = values.max() else panic("there are samples")

  // No dip hides as much as the samples' whole range. This saves closing in on mere rounding.
  if lowest - floor > highest - lowest { return true }

  for at, value in values {
    if values[(at + 1) % samples] < value or values[(at + samples - 1) % samples] < value {
      continue
    }

    var angle = F64(at) * spacing, step = spacing, bottom = value
    for _ in 0..24 {
      step /= 2.0
      for tried in [angle - step, angle + step] {
        found = value_at(space.direction(tried))
        if found < bottom {
          angle = tried
          bottom = found
        }
      }
    }

    if not (bottom > floor) { return false }
  }

  true
}
