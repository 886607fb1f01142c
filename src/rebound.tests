import random { Rng }
import vectors { vec3 }
import server/scenarios
import ./mirror { Mirror }
import ./testing/builders { entering, toward }
import ./testing/command { expect_rim }
import ./testing/generators { any_curved_mirror }
import ./testing/real_rays { Fate, fate_of, real_ray }

fn round_beam_strikes_again(only: Mirror, diameter: F64) -> Bool {
  hit = path.follow(entering(), [only]).hits[0]
  radius = diameter / 2.0
  strikes_again(hit, Ellipse { first: vec3(0.0, radius, 0.0), second: vec3(0.0, 0.0, radius) })
}

fn square_on(radius: F64) -> Mirror {
  facing = toward(-1.0, 0.0, 0.0)
  Mirror { center: vec3(100.0, 0.0, 0.0), facing, diameter: 64.0, curvature: 1.0 / radius }
}

test "a ray that comes back to the very rim strikes again" {
  // In a hemisphere, the ray at half the radius does.
  expect round_beam_strikes_again(square_on(32.0), 32.0)
  expect not round_beam_strikes_again(square_on(32.0), 31.999999)
}

test "a beam that fills a bowl strikes again, even if its edge is just past the rim" {
  radius = each(32.0, 32.0003, 32.00045, 33.0)
  expect round_beam_strikes_again(square_on(radius), each(64.0, 64.0008))
}

test "a beam that fills a shallow dish or a dome doesn't" {
  expect not round_beam_strikes_again(square_on(each(64.0, 1e9, -32.0)), each(64.0, 64.0008))
}

test "a ray that grazes a sphere of any size strikes again if its chord ends inside the rim" {
  radius = each(1e3, 1e6, 1e9)

  // Along the surface, it lands 16 mm short of the center, and the rim is 32 mm beyond that center.
  (hop, is_again) = each((47.999, true), (48.001, false))
  (graze, half_turn) = (hop / 2.0 / radius, 8.0 / radius)
  (to_center, lean) = (space.direction(graze + half_turn), space.direction(graze + 2.0 * half_turn))
  grazed = Mirror {
    center: vec3(100.0, 0.0, 0.0)
      + vec3(to_center.x, 0.0, to_center.y) * (2.0 * radius * half_turn.sin()),
    facing: toward(-lean.y, 0.0, lean.x),
    diameter: 2.0 * radius * (32.0 / radius).sin(),
    curvature: 1.0 / radius,
  }

  expect round_beam_strikes_again(grazed, 0.0) == is_again
}

test "a ray that would come back to the hole strikes again" {
  // This ray lands 60° around a hemisphere, and goes on to its center.
  center = vec3(100.0, 16.0 * 3.0.sqrt(), 0.0)
  expect round_beam_strikes_again(Mirror { ..square_on(32.0), center, hole_diameter: 8.0 }, 0.0)
}

// Returns what becomes of real rays around the edge of a beam along x.
fn fates_around(bowl: Mirror, section: Ellipse, rays: Int) -> List<Fate> {
  List.filled_by(rays, at => {
    turn = space.direction(tau * F64(at) / F64(rays))
    fate_of(real_ray(section.first * turn.x + section.second * turn.y, []), bowl)
  })
}

fn Ellipse.scaled(self, scale: F64) -> Ellipse {
  Ellipse { first: @first * scale, second: @second * scale }
}

fn any_offset(edit rng: Rng) -> Vector { vec3(0.0, rng.float() - 0.5, rng.float() - 0.5) }

test "a beam of any cross-section strikes again just when one of its real rays does" (seed: u64) {
  var rng = random.new(seed)
  for _ in 0..10 {
    drawn = any_curved_mirror(edit rng, real_ray(entering().position, []))
    bowl = Mirror { ..drawn, curvature: drawn.curvature.abs(), hole_diameter: 0.0 }
    hit = path.follow(entering(), [bowl]).hits.first() else continue
    section = Ellipse {
      first: any_offset(edit rng),
      second: any_offset(edit rng) * rng.float().powi(2),
    }

    // This finds the size at which it starts to strike again, among those that land whole.
    var size = 64.0, step = 64.0
    for _ in 0..36 {
      step /= 2.0
      is_too_large = strikes_again(hit, section.scaled(size))
        or fates_around(bowl, section.scaled(size), 36).any(fate => fate is :missed | :struck_back)
      size += if is_too_large { -step } else { step }
    }

    for scale in [size * rng.float(), size * 0.9999, size * 1.0001] {
      fates = fates_around(bowl, section.scaled(scale), 2000)
      if fates.all(fate => fate is :reflected | :struck_twice) {
        expect strikes_again(hit, section.scaled(scale)) == fates.has(:struck_twice)
      }
    }
  }
}

test "a grazing beam that strikes a shallow mirror twice is too oblique" with scenarios {
  shallow = `
    {"position": [100, 0, 0.1], "azimuth": 180, "elevation": 89,
     "diameter": 50, "radius_of_curvature": 1000}
    `
  expect_rim("0.02", shallow, "too oblique", is_clear: false)
}

test "a beam whose edge strikes a bowl twice is too oblique, unless it's clipped" with scenarios {
  (diameter, rim, is_clear) = each(
    ("39", "beam 39.000 mm wide, margin 5.500 mm", true),
    ("42", "too oblique", false),
    ("52", "beam 52.000 mm wide, margin -1.000 mm, clipped", false),
  )
  bowl = `
    {"position": [100, 0, 0], "azimuth": 180, "elevation": 0,
     "diameter": 50, "radius_of_curvature": 30}
    `
  expect_rim(diameter, bowl, rim, is_clear)
}
