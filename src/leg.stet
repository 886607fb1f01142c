// The straight runs of the beam, and its cross-section along each, to first order.
import vectors { Vec2, vec2 }
import extra/space
import ./ellipse { Ellipse }
import ./frame { Vector }
import ./path { Beam, Hit, Incidence, Trace }

// A beam that's any wider than this, in millimeters, isn't followed further.
const widest = 1e9

// A ray on the beam's edge, in terms of the carried frame's up and right. Unlike a wavefront's
// curvature, it stays finite through a focus.
data EdgeRay { offset: Vec2<F64>, slope: Vec2<F64> }

fn EdgeRay.offset_at(self, along: F64) -> Vec2<F64> { @offset + @slope * along }

// Returns the ray as it leaves the mirror, which has the same powers here as it has for the foci.
fn EdgeRay.after(self, hit: Hit) -> EdgeRay {
  Incidence { cosine, lean } = hit.incidence()
  offset = @offset_at(hit.contact.distance)
  bend = (offset * cosine + lean * (lean.dot(offset) / cosine)) * (2.0 * hit.mirror.curvature)
  EdgeRay { offset, slope: @slope - bend }
}

pub type Leg {
  pub readonly start: Beam,
  pub readonly length: F64,
  edges: [EdgeRay; 2],  // They entered a quarter turn apart, and every other is a mix of the two.
}

pub fn Leg.point_at(self, along: F64) -> Vector { @start.position + @start.frame.forward * along }

// Returns the beam's cross-section, with the central ray as the origin.
pub fn Leg.section_at(self, along: F64) -> Ellipse {
  Ellipse { first: @radius_to(@edges[0], along), second: @radius_to(@edges[1], along) }
}

fn Leg.radius_to(self, edge: EdgeRay, along: F64) -> Vector {
  offset = edge.offset_at(along)
  @start.frame.up * offset.x + @start.frame.right * offset.y
}

// Returns the cross-section's longest axis, from its two radii in the frame's own terms. That's a
// norm of a linear function, so it's convex along the leg.
pub fn Leg.width_at(self, along: F64) -> F64 {
  (first, second) = (@edges[0].offset_at(along), @edges[1].offset_at(along))
  (first + second.perpendicular()).length() + (first - second.perpendicular()).length()
}

// Holds the whole beam, since a convex width can't bulge past what it is at the ends.
pub fn Leg.bounds(self) -> space.Bounds<F64> { @bounds_at(0.0).union(@bounds_at(@length)) }

fn Leg.bounds_at(self, along: F64) -> space.Bounds<F64> {
  space.Bounds.from_points([@point_at(along)]).expand(@width_at(along) / 2.0)
}

// A convex width is greatest at one end.
fn Leg.is_too_wide(self) -> Bool {
  not (@width_at(0.0) <= widest and @width_at(@length) <= widest)
}

// Returns a leg for each hit, and then the last one. It stops before a leg that's too wide.
pub fn follow(traced: Trace, diameter: F64, last_length: F64) -> List<Leg> {
  // No leg is skipped or cut short, and none is over 1e9 mm wide at either end.
  claim result.size <= traced.hits.size + 1
  claim every at, leg in result { is_leg_of(leg, traced, at, last_length) }
  claim every leg in result { leg.width_at(0.0) <= 1e9 and leg.width_at(leg.length) <= 1e9 }

  var legs = List<Leg>()
  var edges = [
    EdgeRay { offset: vec2(diameter / 2.0, 0.0), slope: Vec2.zero() },
    EdgeRay { offset: vec2(0.0, diameter / 2.0), slope: Vec2.zero() },
  ]

  for hit in traced.hits {
    leg = Leg { start: hit.arriving, length: hit.contact.distance, edges }
    if leg.is_too_wide() { return legs }
    legs.push(leg)
    edges = [edges[0].after(hit), edges[1].after(hit)]
  }

  last = Leg { start: traced.leaving, length: last_length, edges }
  if not last.is_too_wide() { legs.push(last) }
  legs
}

spec fn is_leg_of(leg: Leg, traced: Trace, at: Int, last_length: F64) -> Bool {
  if traced.hits.get(at) is some(hit) {
    identical(leg.start, hit.arriving) and identical(leg.length, hit.contact.distance)
  } else {
    identical(leg.start, traced.leaving) and identical(leg.length, last_length)
  }
}
