import vectors { vec3 }
import ./testing/builders { entering, is_near, mirrors_for, trace_of, up_and_over }
import ./testing/generators { Heading, flat_folds }

test "with no mirrors, the beam leaves as it entered" {
  traced = follow(entering(), [])
  expect traced.leaving == entering() and traced.stop is none and not traced.is_mirrored()
}

test "a periscope that turns out of its plane lays the frame on its side" {
  traced = follow(entering(), up_and_over())
  expect traced.stop is none and not traced.is_mirrored()
  expect is_near(traced.leaving.position, vec3(100.0, 0.0, 100.0))
  expect is_near(traced.leaving.frame.forward, vec3(0.0, 1.0, 0.0))
  expect is_near(traced.leaving.frame.up, vec3(1.0, 0.0, 0.0))
  expect is_near(traced.leaving.frame.right, vec3(0.0, 0.0, -1.0))
}

test "the same mirrors in another order are missed" {
  traced = follow(entering(), up_and_over().reversed())
  expect traced.hits.is_empty() and traced.stop?.index == 1
}

test "a mirror that's listed twice in a row isn't hit twice" {
  first = up_and_over()[0]
  expect follow(entering(), [first, first]).stop == Stop { index: 2, reason: :never_reached }
}

test "aimed mirrors are each hit at the center" (headings: List<Heading>) {
  folds = flat_folds(headings)
  traced = trace_of(folds)
  expect traced.stop is none and traced.hits.size == mirrors_for(folds).size
  expect traced.hits.all(hit => is_near(hit.contact.point, hit.mirror.center))
}

test "a mirror that's moved aside stops the trace" (headings: List<Heading>, choice: u8) {
  var mirrors = mirrors_for(flat_folds(headings))
  if mirrors.is_empty() { return }

  at = Int(choice) % mirrors.size
  aside = mirrors[at].facing.unit_perpendicular() else panic("it's a direction")
  mirrors[at].center = mirrors[at].center + aside * 20.0

  traced = follow(entering(), mirrors)
  expect traced.hits.size == at
  expect traced.stop is some(Stop { index, reason: :outside_rim(excess) })
    and index == at + 1
    and excess.is_near(7.3, 1e-9)
}
