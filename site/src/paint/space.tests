import math { pi }

const near_side = Point { z: 1.0 }

test "quarter turns take the near side right, and down" {
  expect (Rotation {}.turned(pi / 2.0, 0.0).apply(near_side) - Point { x: 1.0 }).length() < 1e-9
  expect (Rotation {}.turned(0.0, pi / 2.0).apply(near_side) - Point { y: -1.0 }).length() < 1e-9
}

test "a roll comes after the turn that's already there" {
  rotation = Rotation {}.turned(pi / 2.0, 0.0).rolled(pi / 2.0)
  expect (rotation.apply(near_side) - Point { y: -1.0 }).length() < 1e-9
}
