test "negative and large components are reduced into the cell" {
  expect Vector { x: -1, y: 12, z: 30 }.reduced() == Translation { x: 11, y: 0, z: 6 }
  expect Vector { x: Int.min_value(), y: Int.max_value(), z: -12 }.reduced()
    == Translation { x: 4, y: 7, z: 0 }
}

test "sums and differences wrap around the cell" {
  a = Translation { x: 6, y: 8, z: 0 }
  b = Translation { x: 6, y: 8, z: 3 }
  expect a.plus(b) == Translation { x: 0, y: 4, z: 3 }
  expect a.minus(b) == Translation { x: 0, y: 0, z: 9 }
}
