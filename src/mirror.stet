// A round mirror, flat or spherical, and where a ray meets it. Lengths are in millimeters.
import vectors { Vec3, vec3 }
import extra/space
import ./frame { Direction, Vector }

// A mirror has to be this far ahead, or rounding would decide whether the ray has passed it.
const least_distance = 1e-6

// Below this cosine of the angle of incidence, the ray only slides along the surface.
pub const least_cosine = 1e-9

pub data Mirror {
  center: Vector,
  facing: Direction,  // The normal at the center, on the side that reflects.
  diameter: F64,
  curvature: F64,  // One over the radius of curvature. It's positive for a concave mirror.
  hole_diameter: F64 = 0.0,  // It's drilled along the axis. At 0 there's no hole.
  listed_tilt: (F64, F64)? = none,  // The azimuth and elevation, as the layout gave them.
}

// Whether two entries of a layout are one mirror, as in a double pass. That takes the very
// same numbers, so azimuths of 180 and -180 make two mirrors, though they face the same way.
pub fn Mirror.is_same_as(self, other: Mirror) -> Bool {
  claim result == (self == other)  // So a new field can't be left out.

  @center == other.center
    and @listed_tilt == other.listed_tilt
    and @facing == other.facing
    and @diameter == other.diameter
    and @curvature == other.curvature
    and @hole_diameter == other.hole_diameter
}

pub data Contact { point: Vector, normal: Direction, distance: F64 }

pub type Miss =
  | outside_rim(F64)  // The ray's line crosses the plane of the rim this far outside it.
  | through_hole
  | back
  | never_reached

// Azimuth turns from x toward y, and elevation rises toward z. Both are in degrees.
pub fn facing_from_tilt(azimuth: F64, elevation: F64) -> Direction {
  level = space.direction_from_degrees(azimuth % 360.0)
  rise = space.direction_from_degrees(elevation % 360.0)
  frame.direction_of(Vec3.of(level * rise.x, rise.y)) else panic("tilt angles are finite")
}

// Returns how far the surface stands in front of the center, at this distance from the axis.
pub fn Mirror.sag(self, from_axis: F64) -> F64 {
  sine = @curvature * from_axis
  sine * from_axis / (1.0 + (1.0 - sine * sine).sqrt())
}

// Returns the size of the sag, for the solid that other legs have to clear.
//
// The two have to round differently. Rounding a hemisphere's curvature can take 1e-8 of its radius
// off its sag. `sag` keeps that, so that the rim lies on the very sphere that's traced. This gives
// the whole depth, so that a gap doesn't overstate the room.
pub fn Mirror.depth(self, from_axis: F64) -> F64 {
  rounded = @curvature.abs() * from_axis
  sine = if rounded >= 1.0 - F64.epsilon() { 1.0 } else { rounded }
  sine * from_axis / (1.0 + ((1.0 - sine) * (1.0 + sine)).sqrt())
}

pub fn Mirror.has_hole(self) -> Bool { @hole_diameter > 0.0 }

// A circle on the surface, around the axis. Its plane is `sag` in front of the mirror's center.
pub data Circle { center: Vector, radius: F64, sag: F64 }

pub fn Mirror.outer_rim(self) -> Circle { @circle(@diameter / 2.0) }

// With no hole, this is just the mirror's center.
pub fn Mirror.hole_rim(self) -> Circle { @circle(@hole_diameter / 2.0) }

fn Mirror.circle(self, radius: F64) -> Circle {
  sag = @sag(radius)
  Circle { center: @center + @facing * sag, radius, sag }
}

// Returns a point's distance from the axis.
pub fn Mirror.off_center(self, point: Vector) -> F64 {
  frame.across(point - @center, @facing).length()
}

// Returns where a ray first touches the mirror, if that's on the side that reflects, and isn't in
// the hole.
pub fn Mirror.meet(self, origin: Vector, forward: Direction) -> Contact? {
  claim if result is some(contact) {
    contact.normal.dot(forward) < 0.0 and contact.distance >= 1e-6
  }

  // The contact is on the ray, to better than the report shows, at any size that a layout allows.
  claim if result is some(contact) and is_in_range(origin, @center, contact.distance) {
    frame.is_within(contact.point, origin + forward * contact.distance, 1e-4)
  }

  // No hit is inside the hole. Rounding is allowed 1e-4 mm, and a thousandth of the hole's size.
  claim if result is some(contact) {
    not (2.0 * distance_from_axis(self, contact.point) < 0.999 * @hole_diameter)
  }

  claim if result is some(contact)
      and is_in_range(origin, @center, contact.distance)
      and 0.0 <= @hole_diameter <= @diameter <= 1e9 {
    not (2.0 * distance_from_axis(self, contact.point) < @hole_diameter - 2e-4)
  }

  contact = try @first_contact(origin, forward)
  if @is_in_hole(contact.point, origin) { return none }
  if contact.normal.dot(forward) < 0.0 { contact } else { none }
}

// The hole's rim gets the same slack as the outer one, but never enough to close a tiny hole.
fn Mirror.is_in_hole(self, point: Vector, origin: Vector) -> Bool {
  claim if not result
      and is_in_range(origin, @center, 0.0)
      and 0.0 <= @hole_diameter <= @diameter <= 1e9 {
    not (2.0 * distance_from_axis(self, point) < @hole_diameter - 2e-4)
  }

  across = 2.0 * @off_center(point)
  proof slack_keeps_hole(across, @hole_diameter, @slack(origin))
  across < @hole_diameter - 2.0 * @slack(origin) or across < 0.999 * @hole_diameter
}

spec fn distance_from_axis(mirror: Mirror, point: Vector) -> F64 {
  offset = point - mirror.center
  (offset - mirror.facing * mirror.facing.dot(offset)).length()
}

// These limits are wider than any leg of a layout, whose centers and diameters are within 1e9 mm.
spec fn is_in_range(origin: Vector, center: Vector, distance: F64) -> Bool {
  frame.is_within(origin, Vec3.zero(), 2e9)
    and frame.is_within(center, Vec3.zero(), 2e9)
    and distance <= 1e10
}

// Explains a ray for which `meet` found nothing.
pub fn Mirror.why_missed(self, origin: Vector, forward: Direction) -> Miss {
  if @first_contact(origin, forward) is some(contact) {
    return if @is_in_hole(contact.point, origin) { :through_hole } else { :back }
  }

  slope = forward.dot(@facing)
  if slope.abs() < least_cosine { return :never_reached }

  // A tilted mirror that's off to one side can be ahead, though the ray heads away from its plane.
  rim = @outer_rim()
  to_plane = (rim.center - origin).dot(@facing) / slope
  is_ahead = to_plane >= 0.0 or (@center - origin).dot(forward) > 0.0
  excess = (origin + forward * to_plane - rim.center).length() - rim.radius
  if is_ahead and excess > @slack(origin) { :outside_rim(excess) } else { :never_reached }
}

// Returns where a ray first touches either side of the mirror, as if it had no hole.
//
// Measured from the center, the surface is the points p with curvature * p·p = 2 * p·facing. Unlike
// a sphere's usual equation, that stays accurate as the mirror flattens.
fn Mirror.first_contact(self, origin: Vector, forward: Direction) -> Contact? {
  claim if result is some(contact) { contact.distance >= 1e-6 }
  claim if result is some(contact) and is_in_range(origin, @center, contact.distance) {
    frame.is_within(contact.point, origin + forward * contact.distance, 1e-4)
  }

  // Solving from the ray's nearest point to the center keeps a long leg from costing precision.
  to_nearest = (@center - origin).dot(forward)
  nearest = origin - @center + forward * to_nearest

  // At t beyond that point, curvature * t² - 2 * slope * t + gap = 0.
  slope = forward.dot(@facing)
  gap = @curvature * nearest.length_squared() - 2.0 * nearest.dot(@facing)
  cosine_squared = slope * slope - @curvature * gap

  // A ray that cuts a sphere only as deep as the slack is a tangent, which is edge on.
  slack = @slack(origin)
  if cosine_squared < least_cosine * least_cosine + 2.0 * @curvature.abs() * slack { return none }

  sum = slope + cosine_squared.sqrt().copysign(slope)
  roots: List<F64> = if @curvature == 0.0 { [gap / sum] } else { [gap / sum, sum / @curvature] }
  furthest = @center_to_rim() + slack
  t = try roots
    .filter(
      root => to_nearest + root >= least_distance
        and (nearest + forward * root).length() <= furthest
    )
    .min_by(root => root)

  offset = nearest + forward * t
  normal =
    frame.direction_of(@facing - offset * @curvature) else panic("the point is on the sphere")
  prove if is_in_range(origin, @center, to_nearest + t) {
    frame.is_within(@center + offset, origin + forward * (to_nearest + t), 1e-4)
  } by {
    stays_on_ray(origin, @center, forward, to_nearest, t)
  }

  Contact { point: @center + offset, normal, distance: to_nearest + t }
}

// Returns how far rounding may have moved a ray, beside the mirror. It's about 45 times a float's
// precision, which leaves room for a few earlier reflections.
pub fn Mirror.slack(self, origin: Vector) -> F64 {
  claim if is_in_range(origin, @center, 0.0) and 0.0 <= @diameter <= 1e9 { 0.0 <= result <= 6e-5 }

  1e-14 * (origin.max_abs_component() + @center.max_abs_component() + @diameter)
}

// Returns the straight distance from the center to the rim. The mirror is the part of its plane or
// sphere that's no further off than that.
pub fn Mirror.center_to_rim(self) -> F64 {
  rim = @outer_rim()
  rim.radius.hypot(rim.sag)
}

// Going by way of the center only adds rounding.
proof fn stays_on_ray(origin: Vector, center: Vector, forward: Direction, to_nearest: F64, t: F64) {
  require is_in_range(origin, center, to_nearest + t), to_nearest + t >= 0.0
  require identical(to_nearest, (center - origin).dot(forward))
  claim frame.is_within(
    center + (origin - center + forward * to_nearest + forward * t),
    origin + forward * (to_nearest + t),
    1e-4,
  )

  prove origin.x.abs() <= 2.1e9 and origin.y.abs() <= 2.1e9 and origin.z.abs() <= 2.1e9
  prove center.x.abs() <= 2.1e9 and center.y.abs() <= 2.1e9 and center.z.abs() <= 2.1e9
  prove to_nearest.abs() <= 1.3e10
  prove t.abs() <= 2.4e10
}

proof fn slack_keeps_hole(across: F64, hole: F64, slack: F64) {
  claim if 0.0 <= hole <= 1e9 and 0.0 <= slack <= 6e-5 and across < hole - 2e-4 {
    across < hole - 2.0 * slack
  }
}
