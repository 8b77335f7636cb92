import big { Integer }
import ./helpers { operations_of }
import ./operations { Operation, identity }

fn endless_in(text: Str) -> List<Endless> { find_endless(operations_of(text)) }

test "each endless operation is found, and then no pair" {
  expect endless_in("x+y,y,z -y,x,z -y,x-y,z x+y,y,z") == [:single(0), :single(3)]
}

test "a translation doesn't make an operation endless" {
  expect endless_in("x+1/12,y,z x-y,x,z+5/12").is_empty()
}

test "only the first endless pair is found, by its first line and then its second" {
  expect endless_in("x,y,z -x,y,z x,-y,z x,-y+z,z -x+z,y,z -x+2z,y,z") == [:pair(1, 4)]
  expect endless_in("-x,y,z -x+1/2,y,z -x+y,y,z -x+y+1/2,y,z") == [:pair(0, 2)]
}

test "the largest coefficients are judged exactly" {
  expect endless_in("-x+1000000y,y,z x-1000000y,-y,z x,y,-z").is_empty()
  expect endless_in("-x+1000000y,y,z -x+999999y,y,z") == [:pair(0, 1)]
  expect endless_in("x+1000000y,y+1000000z,z") == [:single(0)]

  // Both are twofold, and their product has coefficients of about a million million.
  expect endless_in("-x+1000000y+1000000z,y,z x,1000000x-y+1000000z,z") == [:pair(0, 1)]
}

type Rows = List<List<Integer>>

fn rows_of(m: Matrix) -> Rows {
  [m.x, m.y, m.z].map(row => [row.x, row.y, row.z].map(n => Integer.from_int(n)))
}

fn times(a: Rows, b: Rows) -> Rows {
  a.map(
    row => [0, 1, 2].map(j => row[0].mul(b[0][j]).add(row[1].mul(b[1][j])).add(row[2].mul(b[2][j])))
  )
}

// The order of a 3×3 integer matrix is 1, 2, 3, 4 or 6, if it has one.
fn has_twelfth_power_one(m: Matrix) -> Bool {
  cube = times(rows_of(m), times(rows_of(m), rows_of(m)))
  sixth = times(cube, cube)
  times(sixth, sixth) == rows_of(identity.matrix)
}

test "every matrix of -1, 0 and 1 is judged as its powers say" {
  var rows = List<Vector>()
  for n in 0..27 {
    rows.push(Vector { x: n / 9 - 1, y: n / 3 % 3 - 1, z: n % 3 - 1 })
  }

  x = rows[each(0..27)]
  for y in rows {
    for z in rows {
      matrix = Matrix { x, y, z }
      if Symmetry.of(Operation { ..identity, matrix }) is none { continue }
      expect has_finite_order(matrix) == has_twelfth_power_one(matrix)
    }
  }
}

type Skew = Int where -999 <= it <= 999

// Writes an operation in a cell with other axes, which keeps its order.
fn skewed(operation: Symmetry, shear: Str, inverse: Str) -> Symmetry? {
  [there, back] = operations_of("{shear} {inverse}") else panic("there are two")
  Symmetry.of(compose(try Symmetry.of(compose(there, operation)), back))
}

test "large matrices and their products are judged as their powers say" (skew: Skew) {
  (plus, minus) = if skew < 0 { ("{skew}", "+{-skew}") } else { ("+{skew}", "-{skew}") }
  listed = operations_of("-x,y,z z,x,y -y,x,z y,-x,-z x-y,x,z -x+y,-x,-z y,x,-z x+y,y,z x+y,x,z")
    .filter_map(operation => skewed(operation, "x{plus}y{plus}z,y,z", "x{minus}y{minus}z,y,z"))
  others = listed + operations_of("-x,y,z x,1000000x-y-1000000z,z")
  for a in listed {
    for b in others {
      product = compose(a, b).matrix
      expect has_finite_order(product) == has_twelfth_power_one(product)
    }
  }
}
