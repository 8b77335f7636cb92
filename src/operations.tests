fn row(x: Int, y: Int, z: Int) -> Vector { Vector { x, y, z } }

fn operation(x: Vector, y: Vector, z: Vector, shift: Vector = row(0, 0, 0)) -> Operation {
  Operation { matrix: Matrix { x, y, z }, translation: shift.reduced() }
}

test "a screw axis applied twice" {
  screw = operation(row(0, -1, 0), row(1, -1, 0), row(0, 0, 1), row(0, 0, 8))
  expect compose(screw, screw)
    == operation(row(-1, 1, 0), row(-1, 0, 0), row(0, 0, 1), row(0, 0, 4))
}

test "the second operation turns the first one's translation" {
  turn = operation(row(0, -1, 0), row(1, 0, 0), row(0, 0, 1))
  shift = Operation { ..identity, translation: row(3, 0, 0).reduced() }
  expect compose(turn, shift).translation == row(0, 3, 0).reduced()
  expect compose(shift, turn).translation == row(3, 0, 0).reduced()
}

test "an operation that flattens or stretches the cell isn't a symmetry" {
  expect Symmetry.of(operation(row(1, 0, 0), row(0, 1, 0), row(0, 0, each(0, 2, -2)))) is none
}

test "the largest entries don't overflow" {
  big = max_coefficient
  matrix = Matrix { x: row(big, big, big), y: row(big, -big, big), z: row(big, big, -big) }
  expect determinant(matrix) == 4_000_000_000_000_000_000

  shear = operation(row(1, big, big), row(0, 1, big), row(0, 0, 1))
  expect compose(shear, shear).matrix.x == row(1, 2_000_000, 1_000_002_000_000)
  expect Symmetry.of(compose(shear, shear)) is none
}
