// Directions, mirrors and paths for the tests that run on generated inputs.
import random { Rng }
import ../frame { Direction }
import ../mirror { Mirror }
import ./builders { Fold, toward }
import ./real_rays { Ray }

// A direction for a test to generate.
pub data Heading { x: i8, y: i8, z: i8 } where x != 0 or y != 0 or z != 0

pub fn Heading.direction(self) -> Direction { toward(F64(@x), F64(@y), F64(@z)) }

pub fn flat_folds(headings: [Heading]) -> List<Fold> {
  headings.map(heading => Fold { to: heading.direction() })
}

// Generated values lean toward ties, such as a ray exactly on a rim, where rounding lets a model
// and the code differ. These two are spread evenly, and each tie has a test of its own.
pub fn between(edit rng: Rng, low: F64, high: F64) -> F64 { low + (high - low) * rng.float() }

pub fn any_direction(edit rng: Rng) -> Direction {
  toward(rng.float() - 0.5, rng.float() - 0.5, rng.float() - 0.5)
}

// Returns a mirror that's 25.4 mm across, from shallow to a hemisphere, and drilled half the time.
// It's somewhere near a ray, 100 mm along it, and may face any way but straight away.
pub fn any_curved_mirror(edit rng: Rng, ray: Ray) -> Mirror {
  radius = 12.7 * 100.0.pow(rng.float().powi(3))
  Mirror {
    center: ray.at + ray.heading * 100.0 + any_direction(edit rng) * between(edit rng, 0.0, 10.0),
    facing: frame.direction_of(any_direction(edit rng) - ray.heading * between(edit rng, 0.0, 2.0))
      else panic("they don't cancel"),
    diameter: 25.4,
    curvature: if rng.below(2) == 0 { 1.0 / radius } else { -1.0 / radius },
    hole_diameter: if rng.below(2) == 0 { 0.0 } else { between(edit rng, 0.5, 12.0) },
  }
}

// Up to four folds, curved either way or flat.
pub fn any_folds(edit rng: Rng) -> List<Fold> {
  List.filled_by(rng.below(5), _ => Fold {
    to: any_direction(edit rng),
    curvature: if rng.below(3) == 0 { 0.0 } else { between(edit rng, -0.005, 0.01) },
    distance: between(edit rng, 30.0, 200.0),
  })
}
