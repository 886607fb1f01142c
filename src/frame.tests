import random
import vectors { vec3 }
import ./testing/builders { along_x, is_near, toward }
import ./testing/generators { Heading }

expect direction_of(vec3(0.0, -3.0, 4.0)) == vec3(0.0, -0.6, 0.8)
expect direction_of(vec3(0.0, each(1e-320, 1e308), 0.0)) == vec3(0.0, 1.0, 0.0)
expect direction_of(vec3(each(0.0, F64.nan(), F64.infinity()), 0.0, 0.0)) is none

test "a fold from x to y keeps up, and swaps the hand" {
  expect along_x().right == vec3(0.0, -1.0, 0.0)

  folded = along_x().reflected(toward(-1.0, 1.0, 0.0))
  expect is_near(folded.forward, vec3(0.0, 1.0, 0.0))
  expect is_near(folded.up, vec3(0.0, 0.0, 1.0))
  expect is_near(folded.right, vec3(-1.0, 0.0, 0.0))
}

test "each axis follows the law of reflection" (normals: List<Heading>) {
  var carried = along_x()
  var model = [vec3(1.0, 0.0, 0.0), vec3(0.0, 0.0, 1.0), vec3(0.0, -1.0, 0.0)]
  for heading in normals {
    normal = heading.direction()
    carried = carried.reflected(normal)
    for edit axis in model { axis = axis - normal * (2.0 * axis.dot(normal)) }

    expect is_near(carried.forward, model[0])
    expect is_near(carried.up, model[1])
    expect is_near(carried.right, model[2])
  }
}

test "rounding doesn't build up over many reflections" {
  var rng = random.new(1), carried = along_x()
  for _ in 0..20_000 {
    carried = carried.reflected(toward(rng.float() - 0.5, rng.float() - 0.5, rng.float() - 0.5))
  }

  expect (carried.right.length() - 1.0).abs() <= 1e-15
  expect carried.forward.dot(carried.up).abs() <= 1e-15
}
