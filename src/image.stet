// How the image looks to a viewer who looks along the leaving beam.
import vectors { vec2 }
import extra/space
import ./frame { Frame, Vector }
import ./path { Trace }

// An angle in thousandths of a degree, which is how it's printed. It's rounded before it's brought
// into range, so that -179.9999° reads as 180.000° and not as -180.000°.
pub type Rotation { pub readonly millidegrees: Int }
  claim -180_000 < @millidegrees <= 180_000

pub fn Rotation.of_millidegrees(angle: Int) -> Rotation {
  claim never panics
  claim (result.millidegrees - angle) % 360_000 == 0

  turned = angle.floor_mod(360_000)
  Rotation { millidegrees: if turned > 180_000 { turned - 360_000 } else { turned } }
}

// A line looks the same after half a turn, so its angle is above -90° and at most 90°.
pub fn Rotation.of_line(self) -> Rotation {
  claim -90_000 < result.millidegrees <= 90_000
  claim (result.millidegrees - @millidegrees) % 180_000 == 0

  Rotation { millidegrees: 90_000 - (90_000 - @millidegrees).floor_mod(180_000) }
}

pub fn Rotation.degrees(self) -> F64 {
  claim -179.9991 <= result <= 180.0
  claim (result * 1000.0 - F64(@millidegrees)).abs() <= 1e-6

  F64(@millidegrees) / 1000.0
}

pub data Image {
  viewer: Frame,
  rotation: Rotation,   // From the viewer's up to the image's.
  is_mirrored: Bool,    // The image is flipped about its own up, so this leaves the rotation alone.
  needs_caution: Bool,  // A curved mirror can turn or flip the picture away from the carried frame.
}

// Returns none if the beam didn't get through.
pub fn seen_after(traced: Trace) -> Image? {
  claim (result is none) == (traced.stop is not none)
  claim if result is some(image) { image.is_mirrored == (traced.hits.size % 2 == 1) }
  claim if result is some(image) {
    image.needs_caution == (any hit in traced.hits { hit.mirror.curvature != 0.0 })
  }

  if traced.stop is not none { return none }

  viewer = viewer_of(traced.entering.frame, traced.leaving.frame)
  rotation = clockwise_to(traced.leaving.frame.up, viewer)
  needs_caution = traced.hits.any(hit => hit.mirror.curvature != 0.0)
  Image { viewer, rotation, is_mirrored: traced.is_mirrored(), needs_caution }
}

// Returns the angle from the viewer's up to a direction across the beam.
pub fn clockwise_to(direction: Vector, viewer: Frame) -> Rotation {
  angle = space.angle_of(vec2(direction.dot(viewer.up), direction.dot(viewer.right)))
  millidegrees = (angle.to_degrees() * 1000.0).round().to_int() else panic("an angle is finite")
  Rotation.of_millidegrees(millidegrees)
}

// The viewer keeps their head as near to the entering up as they can. When they look almost
// straight up or down, the least misalignment would spin them around, so there they tip their head
// back or forward from the entering beam instead.
fn viewer_of(entering: Frame, leaving: Frame) -> Frame {
  rise = leaving.forward.dot(entering.up)
  is_vertical = rise.abs() >= space.direction_from_degrees(1.0).x
  head: Vector = if is_vertical { entering.forward * -rise } else { entering.up }
  Frame.upright(leaving.forward, head, is_right_handed: true)
    else panic("the viewer's head is at least a degree off the beam")
}
