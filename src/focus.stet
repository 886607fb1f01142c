// Where a thin, collimated beam comes to a focus after the mirrors.
//
// This is Coddington's equations in their general form. Out of one plane, each mirror has its own
// tangential direction, so the powers add as 2 by 2 matrices in the carried frame, and not as
// numbers.
import vectors { Vec2, vec2 }
import extra/space
import ./frame { Frame, Vector }
import ./path { Hit, Incidence, Trace }

// A beam whose focus is further off than this, in millimeters, counts as collimated.
const farthest_focus = 1e9

// Two foci are one if they're less than half the report's last digit apart, or if their vergences,
// per millimeter, differ only by rounding.
const least_gap = 0.0005
const least_vergence = 1e-12

// A distance is from the last mirror, and is negative for a virtual focus behind it.
pub type Focus = collimated | point(distance: F64) | lines(Astigmatism)

pub data Astigmatism { first: LineFocus, second: LineFocus }  // In order along the beam.

pub data LineFocus { distance: F64?, along: Vector }  // A focus at infinity has no distance.

pub fn Astigmatism.gap(self) -> F64? { (try @second.distance) - (try @first.distance) }

// Returns the difference in vergence at the last mirror, or none if a focus is on that mirror.
pub fn Astigmatism.diopters(self) -> F64? {
  ((try @first.diopters()) - (try @second.diopters())).abs()
}

fn LineFocus.diopters(self) -> F64? {
  distance = @distance else return 0.0
  if distance.abs() < least_gap { none } else { 1000.0 / distance }
}

// One curved mirror's own focal lengths, in and across its plane of incidence.
pub data FocalLengths { tangential: F64, sagittal: F64 }

pub fn FocalLengths.diopters(self) -> F64 { (1000.0 / @tangential - 1000.0 / @sagittal).abs() }

// Returns none for a flat mirror.
pub fn focal_lengths(hit: Hit) -> FocalLengths? {
  if hit.mirror.curvature == 0.0 { return none }

  on_axis = 0.5 / hit.mirror.curvature
  cosine = hit.incidence().cosine
  FocalLengths { tangential: on_axis * cosine, sagittal: on_axis / cosine }
}

// Returns none if the beam didn't get through.
pub fn after(traced: Trace) -> Focus? {
  claim (result is none) == (traced.stop is not none)
  claim if result is some(found) { keeps_limits(found) }

  if traced.stop is not none { return none }

  var wavefront = Wavefront { axis: vec2(1.0, 0.0), to_foci: [F64.infinity(); 2] }
  for hit in traced.hits {
    for edit distance in wavefront.to_foci { distance -= hit.contact.distance }
    wavefront.reflect(hit)
  }

  wavefront.focus(traced.leaving.frame)
}

// No distance is beyond 1e9 mm, and two line foci are in order and at least 0.0005 mm apart. The
// numbers are written out, so that a slip in a constant above is caught. It doesn't rule out a NaN.
spec fn keeps_limits(found: Focus) -> Bool {
  match found {
    :collimated => true
    :point(distance) => not (distance.abs() > 1e9)
    :lines(both) => {
      first = both.first.distance else return false
      second = both.second.distance else return not (first.abs() > 1e9)
      not (first.abs() > 1e9 or second.abs() > 1e9 or second - first < 0.0004999)
    }
  }
}

// A wavefront has two principal sections, one along `axis` and one across it, and each has its own
// focus. The axis is in terms of the frame's up and right, so a reflection carries it for free. The
// arithmetic relies on infinities, both for a collimated section and for a mirror that's at a
// focus.
data Wavefront { axis: Vec2<F64>, to_foci: [F64; 2] }

fn Wavefront.reflect(edit self, hit: Hit) {
  Incidence { cosine, lean } = hit.incidence()
  along = lean.dot(@axis)
  across = lean.dot(@axis.perpendicular())

  // The mirror adds power * cosine in every section, which rises to power / cosine tangentially.
  power = 2.0 * hit.mirror.curvature
  first = 1.0 / @to_foci[0] + power * (cosine + along * along / cosine)
  second = 1.0 / @to_foci[1] + power * (cosine + across * across / cosine)
  twist = power * along * across / cosine

  // A Jacobi rotation finds the new sections. It keeps a weak vergence accurate beside a huge one.
  is_aligned = twist == 0.0 or not (first.is_finite() and second.is_finite())
  turn = if is_aligned { 0.0 } else { (2.0 * twist / (first - second)).atan() / 2.0 }
  shift = twist * turn.tan()
  @axis = @axis.rotate(space.direction(turn))
  @to_foci = [1.0 / (first + shift), 1.0 / (second - shift)]
}

fn Wavefront.focus(self, carried: Frame) -> Focus {
  claim keeps_limits(result)

  [a, b] = @to_foci
  if is_at_infinity(a) and is_at_infinity(b) { return :collimated }
  if (a - b).abs() < least_gap or (1.0 / a - 1.0 / b).abs() < least_vergence {
    return :point(if is_at_infinity(a) { b } else { a })
  }

  // A section narrows the beam to a line that lies across that section.
  of_a = line_focus(a, @axis.perpendicular(), carried)
  of_b = line_focus(b, @axis, carried)
  is_a_first = is_at_infinity(b) or (not is_at_infinity(a) and a < b)
  :lines(
    if is_a_first {
      Astigmatism { first: of_a, second: of_b }
    } else {
      Astigmatism { first: of_b, second: of_a }
    }
  )
}

fn is_at_infinity(distance: F64) -> Bool { distance.abs() > farthest_focus }

fn line_focus(distance: F64, along: Vec2<F64>, carried: Frame) -> LineFocus {
  LineFocus {
    distance: if is_at_infinity(distance) { none } else { distance },
    along: carried.up * along.x + carried.right * along.y,
  }
}
