// The least gap between a leg and a solid: the distance from the central ray, less half the width.
//
// The distance and the width are both convex along the leg, but their difference can dip more than
// once. So the search halves the leg, and drops a part only when it can't hold a smaller gap.
//
// The distance to a drilled mirror is convex only outside its bore, which is the endless cylinder
// that the hole is drilled along. But it never falls faster than the distance from the axis grows,
// and the sum of the two is convex everywhere. So for a part that may enter the bore, the search
// takes the distance from the axis as added to both terms.
import ./leg { Leg }
import ./mirror { Mirror }
import ./solid { Solid }

// Returns the least gap. If that isn't below `ceiling`, it may return a greater one, and is
// quicker.
pub fn least(leg: Leg, solid: Solid, ceiling: F64 = F64.infinity()) -> F64 {
  from = sample(leg, solid, 0.0)
  to = sample(leg, solid, leg.length)
  least_between(leg, solid, from, to, min(from.gap, to.gap), ceiling)
}

data Sample { along: F64, distance: F64, gap: F64 }

fn sample(leg: Leg, solid: Solid, along: F64) -> Sample {
  distance = solid.distance_to(leg.point_at(along))
  Sample { along, distance, gap: distance - leg.width_at(along) / 2.0 }
}

// `known` is the least gap so far, which includes those at `from` and `to`.
fn least_between(
  leg: Leg,
  solid: Solid,
  from: Sample,
  to: Sample,
  known: F64,
  ceiling: F64,
) -> F64 {
  middle = sample(leg, solid, (from.along + to.along) / 2.0)
  var found = min(known, middle.gap)

  // Over one half, the distance is above the other half's chord, extended, and the width is below
  // its own chord. So the gap is at least the middle's, or else the end's less this bend.
  var bend = from.distance + to.distance - 2.0 * middle.distance
  if solid.drilled() is some(drilled) { bend += bore_bend(leg, drilled, from.along, to.along) }
  if bend <= tolerance(leg, solid, to.along) { return found }

  if from.gap - bend < min(found, ceiling) {
    found = least_between(leg, solid, from, middle, found, ceiling)
  }

  if to.gap - bend < min(found, ceiling) {
    found = least_between(leg, solid, middle, to, found, ceiling)
  }

  found
}

// Returns the bend in the distance from a hole's axis, or 0 if this part stays out of the bore.
fn bore_bend(leg: Leg, drilled: Mirror, from: F64, to: F64) -> F64 {
  first = drilled.off_center(leg.point_at(from))
  middle = drilled.off_center(leg.point_at((from + to) / 2.0))
  last = drilled.off_center(leg.point_at(to))
  bend = first + last - 2.0 * middle
  if min(middle, min(first, last) - bend) < drilled.hole_rim().radius { bend } else { 0.0 }
}

// This has to be above the rounding in a distance, or a leg that runs beside a solid would be split
// without end. At the layout's limits it's 2e-5 mm, so a touch still prints as 0.000.
fn tolerance(leg: Leg, solid: Solid, along: F64) -> F64 {
  1e-9 + 2e-15 * (leg.start.position.max_abs_component() + along + solid.extent)
}
