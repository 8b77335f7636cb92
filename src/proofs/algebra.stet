// Facts about matrices that the proofs about groups rest on.
part of operations

pub proof fn rotation_is_linear(m: SmallMatrix, s: Translation, t: Translation) {
  claim rotate(m, s.plus(t)) == rotate(m, s).plus(rotate(m, t))

  row_is_linear(m.x, s, t)
  row_is_linear(m.y, s, t)
  row_is_linear(m.z, s, t)
}

spec fn dot(row: Vector, t: Translation) -> Int { row.x * t.x + row.y * t.y + row.z * t.z }

proof fn row_is_linear(row: Vector, s: Translation, t: Translation) {
  claim (dot(row, s) + dot(row, t) - dot(row, s.plus(t))) % 12 == 0
}

pub proof fn matrices_cancel(a: Symmetry, b: Symmetry, first: Symmetry) {
  claim (compose(a, first).matrix == compose(b, first).matrix) == (a.matrix == b.matrix)

  rows_cancel(a.matrix.x, b.matrix.x, first.matrix)
  rows_cancel(a.matrix.y, b.matrix.y, first.matrix)
  rows_cancel(a.matrix.z, b.matrix.z, first.matrix)
}

proof fn rows_cancel(a: Vector, b: Vector, m: SmallMatrix) {
  require is_small(a), is_small(b), determinant(m) is 1 | -1
  claim if row_times(a, m) == row_times(b, m) { a == b }

  cramers_rule(a, m)
  cramers_rule(b, m)
}

proof fn cramers_rule(row: Vector, m: SmallMatrix) {
  require is_small(row)
  claim row.x * determinant(m) == volume(row_times(row, m), m.y, m.z)
  claim row.y * determinant(m) == volume(m.x, row_times(row, m), m.z)
  claim row.z * determinant(m) == volume(m.x, m.y, row_times(row, m))
}

spec fn volume(a: Vector, b: Vector, c: Vector) -> Int {
  a.x * (b.y * c.z - b.z * c.y) - a.y * (b.x * c.z - b.z * c.x) + a.z * (b.x * c.y - b.y * c.x)
}

pub proof fn composition_associates(a: Symmetry, b: Symmetry, c: Symmetry) {
  require is_symmetry(compose(a, b)), is_symmetry(compose(b, c))
  claim compose(compose(a, b), c) == compose(a, compose(b, c))

  rows_associate(a.matrix.x, b, c)
  rows_associate(a.matrix.y, b, c)
  rows_associate(a.matrix.z, b, c)
  rotation_is_linear(a.matrix, rotate(b.matrix, c.translation), b.translation)
  prove rotate(compose(a, b).matrix, c.translation)
    == rotate(a.matrix, rotate(b.matrix, c.translation))
  sums_associate(
    rotate(a.matrix, rotate(b.matrix, c.translation)),
    rotate(a.matrix, b.translation),
    a.translation,
  )
}

proof fn rows_associate(row: Vector, b: Symmetry, c: Symmetry) {
  require is_small(row), is_small(row_times(row, b.matrix)), is_symmetry(compose(b, c))
  claim row_times(row_times(row, b.matrix), c.matrix) == row_times(row, compose(b, c).matrix)
  claim (dot(row_times(row, b.matrix), c.translation) - dot(row, rotate(b.matrix, c.translation)))
      % 12
    == 0
}

proof fn sums_associate(r: Translation, s: Translation, t: Translation) {
  claim r.plus(s).plus(t) == r.plus(s.plus(t))
}
