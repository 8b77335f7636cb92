// Symmetry operations and their composition.
import ./translations { Translation, Vector, is_whole_cells, no_translation }

part proofs/algebra

// With entries up to this size, determinants and products fit in an Int.
pub const max_coefficient = 1_000_000

// Each field is a row, which gives one coordinate of a point's image.
pub data Matrix { x: Vector, y: Vector, z: Vector }

// Moves the point p to `matrix * p + translation`.
pub data Operation { matrix: Matrix, translation: Translation }

pub type SmallMatrix = Matrix where is_small(it.x) and is_small(it.y) and is_small(it.z)

// An operation that may be listed: one that can be undone, since it keeps the cell's volume.
pub type Symmetry = Operation where is_symmetry(it)

pub const identity = Operation {
  matrix: Matrix {
    x: Vector { x: 1, y: 0, z: 0 },
    y: Vector { x: 0, y: 1, z: 0 },
    z: Vector { x: 0, y: 0, z: 1 },
  },
  translation: no_translation,
}

fn is_small(row: Vector) -> Bool {
  -max_coefficient <= row.x <= max_coefficient
    and -max_coefficient <= row.y <= max_coefficient
    and -max_coefficient <= row.z <= max_coefficient
}

fn is_symmetry(operation: Operation) -> Bool {
  SmallMatrix.of(operation.matrix) is some(matrix) and determinant(matrix) is 1 | -1
}

pub fn determinant(m: SmallMatrix) -> Int {
  m.x.x * (m.y.y * m.z.z - m.y.z * m.z.y)
    - m.x.y * (m.y.x * m.z.z - m.y.z * m.z.x)
    + m.x.z * (m.y.x * m.z.y - m.y.y * m.z.x)
}

fn row_times(row: Vector, m: SmallMatrix) -> Vector {
  require is_small(row)

  Vector {
    x: row.x * m.x.x + row.y * m.y.x + row.z * m.z.x,
    y: row.x * m.x.y + row.y * m.y.y + row.z * m.z.y,
    z: row.x * m.x.z + row.y * m.y.z + row.z * m.z.z,
  }
}

pub fn rotate(m: SmallMatrix, t: Translation) -> Translation {
  Vector {
    x: m.x.x * t.x + m.x.y * t.y + m.x.z * t.z,
    y: m.y.x * t.x + m.y.y * t.y + m.y.z * t.z,
    z: m.z.x * t.x + m.z.y * t.y + m.z.z * t.z,
  }.reduced()
}

// Returns the operation that applies `first`, and then `second`.
pub fn compose(second: Symmetry, first: Symmetry) -> Operation {
  Operation {
    matrix: Matrix {
      x: row_times(second.matrix.x, first.matrix),
      y: row_times(second.matrix.y, first.matrix),
      z: row_times(second.matrix.z, first.matrix),
    },
    translation: rotate(second.matrix, first.translation).plus(second.translation),
  }
}

// A point anywhere in the crystal, in twelfths.
pub spec data Point { x: Int, y: Int, z: Int }

pub spec fn image(operation: Operation, p: Point) -> Point {
  m = operation.matrix
  Point {
    x: m.x.x * p.x + m.x.y * p.y + m.x.z * p.z + operation.translation.x,
    y: m.y.x * p.x + m.y.y * p.y + m.y.z * p.z + operation.translation.y,
    z: m.z.x * p.x + m.z.y * p.y + m.z.z * p.z + operation.translation.z,
  }
}

spec fn difference(a: Point, b: Point) -> Point {
  Point { x: a.x - b.x, y: a.y - b.y, z: a.z - b.z }
}

// A product moves every point as its two operations do in turn, give or take whole cells, and those
// are the same for every point.
pub proof fn product_acts_as_both(second: Symmetry, first: Symmetry, p: Point) {
  spec at_once = image(compose(second, first), p)
  spec in_turn = image(second, image(first, p))
  claim is_whole_cells(at_once.x - in_turn.x, at_once.y - in_turn.y, at_once.z - in_turn.z)

  spec origin = Point { x: 0, y: 0, z: 0 }
  claim difference(at_once, in_turn)
    == difference(image(compose(second, first), origin), image(second, image(first, origin)))
}
