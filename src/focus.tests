import vectors { vec3 }
import ./path { Beam }
import ./testing/builders { Fold, along_x, entering, fold, mirrors_for, root_two, trace_of }
import ./testing/generators { Heading, flat_folds }
import ./testing/real_rays { real_ray }

fn lines_after(folds: [Fold]) -> Astigmatism {
  some(:lines(astigmatism)) = after(trace_of(folds)) else panic("the beam is astigmatic")
  astigmatism
}

fn is_about(value: F64?, expected: F64) -> Bool {
  value is some(number) and number.is_near(expected, 1e-6)
}

test "flat mirrors leave the beam collimated" (headings: List<Heading>) {
  expect after(trace_of(flat_folds(headings))) == :collimated
}

test "a mirror that's hit square on focuses at half its radius" {
  radius = each(500.0, -500.0)
  expect after(trace_of([fold(-1.0, 0.0, 0.0, 1.0 / radius)])) == :point(radius / 2.0)
}

test "a concave mirror at 45° has Coddington's two foci" {
  folds = [fold(0.0, 1.0, 0.0, 0.001)]
  found = lines_after(folds)
  expect is_about(found.first.distance, 500.0 / root_two)
    and is_about(found.first.along.z.abs(), 1.0)
  expect is_about(found.second.distance, 500.0 * root_two)
    and is_about(found.second.along.x.abs(), 1.0)
  expect is_about(found.gap(), 500.0 / root_two) and is_about(found.diopters(), root_two)

  own = focal_lengths(trace_of(folds).hits[0]) else panic("it's curved")
  expect is_about(own.tangential, 500.0 / root_two) and is_about(own.sagittal, 500.0 * root_two)
  expect is_about(own.diopters(), root_two)
}

test "a second fold out of the plane can cancel the first one's astigmatism" {
  // The beam reaches the second mirror with vergences of 1/100 and 1/300, which are 1/150 apart.
  first = fold(0.0, 1.0, 0.0, 1.0 / (400.0 * root_two))
  second = fold(0.0, 0.0, 1.0, 1.0 / (150.0 * root_two))
  expect after(trace_of([first, second])) is some(:point(distance)) and is_about(distance, 60.0)

  in_plane = lines_after([first, fold(1.0, 0.0, 0.0, second.curvature)])
  expect is_about(in_plane.diopters(), 2000.0 / 150.0)
}

test "a telescope gives a collimated beam back" {
  folds = [fold(-1.0, 0.0, 0.0, 1.0 / 300.0), fold(1.0, 0.0, 0.0, 1.0 / 70.0, distance: 185.0)]
  expect after(trace_of(folds)) == :collimated
}

test "one section can be collimated while the other isn't" {
  first = fold(-1.0, 0.0, 0.0, 1.0 / 200.0)
  found = lines_after([first, fold(0.0, 1.0, 0.0, 1.0 / (200.0 * root_two), distance: 200.0)])
  expect is_about(found.first.distance, -200.0) and found.second.distance is none
  expect found.gap() is none and is_about(found.diopters(), 5.0)
}

test "a mirror at a point focus adds nothing, however it's curved and tilted" {
  folds = [fold(-1.0, 0.0, 0.0, 1.0 / 256.0), fold(1.0, 2.0, 3.0, each(0.0, 0.01), distance: 128.0)]
  expect after(trace_of(folds)) is some(:point(distance)) and is_about(distance, 0.0)
}

test "a mirror at a line focus gives the same beam as one that's just beside it" {
  first = fold(0.0, 1.0, 0.0, 1.0 / (256.0 * root_two))
  at = lines_after([first, fold(1.0, 0.0, 1.0, 0.01, distance: 128.0)])
  beside = lines_after([first, fold(1.0, 0.0, 1.0, 0.01, distance: 128.0 + 1e-8)])
  expect is_about(at.first.distance, 0.0) and at.diopters() is none
  expect is_about(at.gap(), beside.gap() else panic("both foci are near"))
}

test "a layout that's scaled up has its foci scaled up, however weak its mirrors become" {
  (small, large) = (lines_after(skew_folds(1.0)), lines_after(skew_folds(100_000.0)))
  for (near, far) in [(small.first, large.first), (small.second, large.second)] {
    expect is_about(near.distance, (far.distance else panic("it's within 1e9 mm")) / 100_000.0)
    expect is_about(near.along.dot(far.along), 1.0)
  }
}

// Neither mirror's plane of incidence is along or across the other's.
fn skew_folds(scale: F64) -> List<Fold> {
  [
    fold(0.0, 1.0, 0.0, 0.001 / scale, 100.0 * scale),
    fold(1.0, 0.0, 2.0, 0.002 / scale, 100.0 * scale),
  ]
}

fn focus_at(a: F64, b: F64) -> Focus {
  Wavefront { axis: vec2(1.0, 0.0), to_foci: [a, b] }.focus(along_x())
}

test "a focus is at infinity beyond 1e9 mm, ahead or behind" {
  sign = each(1.0, -1.0)
  expect focus_at(sign * 1e9, sign * 1e9) == :point(sign * 1e9)
  expect focus_at(sign * 1.000001e9, each(1.000001e9, -1.000001e9)) == :collimated
}

test "a line focus at infinity comes second" {
  (near, far) = (each(1e8, -1e8), each(1.000001e9, -1.000001e9))
  expect each(focus_at(near, far), focus_at(far, near)) is :lines(found)
    and found.first.distance == near
    and found.second.distance is none
}

test "two foci are one if they're under 0.0005 mm or 1e-9 D apart" {
  expect focus_at(100.0, 100.00049) is :point(_) and focus_at(100.0, 100.00051) is :lines(_)

  // At a kilometer, a millimeter is 1e-9 D.
  expect focus_at(1e6, 1e6 + 0.99) is :point(_) and focus_at(1e6, 1e6 + 1.01) is :lines(_)
}

test "a focus is on the last mirror within 0.0005 mm" {
  expect focus_at(each(0.00049, -0.00049), 100.0) is :lines(on) and on.diopters() is none
  expect focus_at(each(0.00051, -0.00051), 100.0) is :lines(off) and off.diopters() is not none
}

test "two foci that count as one, on either side of 1e9 mm, are given as the nearer" {
  // They're 76 m either side. The fold's plane decides which section has the further one.
  off_axis = space.direction_from_degrees(2.0)
  (y, z) = each((off_axis.y, 0.0), (0.0, off_axis.y))
  folds = [fold(-off_axis.x, y, z, -1e-9), fold(1.0, 0.0, 0.0, distance: 5e8)]
  expect after(trace_of(folds)) is some(:point(distance)) and distance.is_near(-999_923_848.0, 1.0)
}

data CurvedFold { heading: Heading, bend: i8 }

test "real rays beside the central one cross each line focus" (
  curved: [CurvedFold; 5],
  shift: [i8; 2],
) {
  mirrors = mirrors_for(curved.map(c => Fold {
    to: c.heading.direction(),
    curvature: F64(c.bend) / 50_000.0,
  }))

  start = vec3(0.0, F64(shift[0]), F64(shift[1])) / 1000.0
  traced = path.follow(Beam { ..entering(), position: start }, mirrors)
  found = after(traced) else return  // An off-center ray can walk off a mirror.

  carried = traced.leaving.frame
  lines = match found {
    :collimated => [carried.up, carried.right].map(along => LineFocus { distance: none, along })
    :point(distance) => [carried.up, carried.right].map(along => LineFocus { distance, along })
    :lines(both) => [both.first, both.second]
  }

  expect lines[0].along.dot(lines[1].along).abs() <= 1e-9

  for aside in [vec3(0.0, 0.001, 0.0), vec3(0.0, 0.0, 0.001)] {
    one = real_ray(start + aside, mirrors)
    other = real_ray(start - aside, mirrors)
    apart = one.at - other.at
    spread = one.heading - other.heading
    for line in lines {
      narrow = line.along.cross(carried.forward)
      if line.distance is some(distance) {
        width = (apart + spread * distance).dot(narrow)
        expect width.abs() <= 1e-4 * (apart.length() + spread.length() * distance.abs())
      } else {
        expect spread.dot(narrow).abs() <= 1e-9
      }
    }
  }
}
