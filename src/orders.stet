// Finds operations that never give x,y,z, however often they're repeated. No group can have one.
import ./operations { Matrix, Operation, Symmetry, compose, max_coefficient }
import ./translations { Vector }

part proofs/powers

// The operation at a position, or the product of those at two.
pub type Endless = single(Size) | pair(Size, Size)

const max_product_coefficient = 3 * max_coefficient * max_coefficient

// The matrix of a listed operation, or of a product of two. Its determinant just fits in an i128.
type WideMatrix = Matrix where is_in_range(it.x) and is_in_range(it.y) and is_in_range(it.z)

fn is_in_range(row: Vector) -> Bool {
  -max_product_coefficient <= row.x <= max_product_coefficient
    and -max_product_coefficient <= row.y <= max_product_coefficient
    and -max_product_coefficient <= row.z <= max_product_coefficient
}

// No power of its matrix is the identity. Its translation makes no difference, since twelve of any
// translation make whole cells.
pub spec fn is_endless(operation: Operation) -> Bool { not comes_back(square_of(operation.matrix)) }

pub spec fn is_within(endless: Endless, size: Int) -> Bool {
  match endless {
    :single(at) => at < size
    :pair(i, j) => i < j < size
  }
}

// Returns each endless operation, or if there's none, the first pair whose product is endless.
pub fn find_endless(listed: [Symmetry]) -> List<Endless> {
  claim every endless in result { is_within(endless, listed.size) }
  claim every at, operation in listed { result.has(:single(at)) == is_endless(operation) }
  claim every endless in result {
    if endless is :pair(i, j) {
      result.size == 1 and is_endless(compose(listed[i], listed[j]))
    }
  }

  // So if there's nothing to report, no product that's named as missing is endless.
  claim if result.is_empty() {
    every a in listed {
      every b in listed { not is_endless(compose(a, b)) }
    }
  }

  var singles = List<Endless>()
  for at, operation in listed {
    invariant every endless in singles {
      endless is :single(i) and i < at and is_endless(listed[i])
    }

    invariant every i in 0..at {
      if is_endless(listed[i]) { singles.has(:single(i)) }
    }

    if not has_finite_order(operation.matrix) { singles.push(:single(at)) }
  }

  if not singles.is_empty() { return singles }

  // Only matrices matter here, and a group has at most 48 of them however long it is.
  firsts = first_of_each_matrix(listed)
  for i in 0..firsts.size {
    invariant every k in 0..i {
      every l in k + 1..firsts.size { can_pair(listed[firsts[k]].matrix, listed[firsts[l]].matrix) }
    }

    for j in i + 1..firsts.size {
      invariant every l in i + 1..j { can_pair(listed[firsts[i]].matrix, listed[firsts[l]].matrix) }

      proof matrix_of_product(listed[firsts[i]], listed[firsts[j]])
      product = compose(listed[firsts[i]], listed[firsts[j]])
      if not has_finite_order(product.matrix) { return [:pair(firsts[i], firsts[j])] }
    }
  }

  prove every a in listed {
    every b in listed { not is_endless(compose(a, b)) }
  } by {
    spec i = firsts.find_where(at => listed[at].matrix == a.matrix) else never
    spec j = firsts.find_where(at => listed[at].matrix == b.matrix) else never
    prove i == j or can_pair(a.matrix, b.matrix) or can_pair(b.matrix, a.matrix)
    other_products_come_back(square_of(b.matrix), square_of(a.matrix))
  }

  []
}

spec fn can_pair(a: Matrix, b: Matrix) -> Bool { comes_back(times(square_of(a), square_of(b))) }

// Returns the position at which each matrix first appears.
fn first_of_each_matrix(listed: [Symmetry]) -> List<Size> {
  claim every at in result { at < listed.size }
  claim every j in 0..result.size {
    every i in 0..j { result[i] < result[j] }
  }

  claim every operation in listed {
    any at in result { listed[at].matrix == operation.matrix }
  }

  var seen = Set<Matrix>(), firsts = List<Size>()
  for at, operation in listed {
    invariant every first in firsts { first < at }

    invariant every matrix in seen {
      any first in firsts { listed[first].matrix == matrix }
    }

    if not seen.has(operation.matrix) {
      seen.add(operation.matrix)
      firsts.push(at)
    }
  }

  firsts
}

// Powers of `m` would overflow, so this goes by its characteristic polynomial. Unless `m` is its
// own inverse, it has to be a threefold, fourfold or sixfold rotation, perhaps with an inversion.
fn has_finite_order(m: WideMatrix) -> Bool {
  proved require keeps_volume(square_of(m))
  claim result == comes_back(square_of(m))

  proof order_test_is_exact(square_of(m))
  minor_x = i128(m.y.y) * m.z.z - i128(m.y.z) * m.z.y
  minor_y = i128(m.x.x) * m.z.z - i128(m.x.z) * m.z.x
  minor_z = i128(m.x.x) * m.y.y - i128(m.x.y) * m.y.x
  determinant = minor_x * m.x.x
    - (i128(m.y.x) * m.z.z - i128(m.y.z) * m.z.x) * m.x.y
    + (i128(m.y.x) * m.z.y - i128(m.y.y) * m.z.x) * m.x.z

  trace = m.x.x + m.y.y + m.z.z
  rotation_trace = if determinant < 0 { -trace } else { trace }
  (0 <= rotation_trace <= 2 and minor_x + minor_y + minor_z == rotation_trace) or is_own_inverse(m)
}

fn is_own_inverse(m: WideMatrix) -> Bool {
  claim result == (times(square_of(m), square_of(m)) == one())

  row_times(m.x, m) == (1, 0, 0)
    and row_times(m.y, m) == (0, 1, 0)
    and row_times(m.z, m) == (0, 0, 1)
}

fn row_times(row: Vector, m: WideMatrix) -> (i128, i128, i128) {
  require is_in_range(row)

  (x, y, z) = (i128(row.x), i128(row.y), i128(row.z))
  (
    x * m.x.x + y * m.y.x + z * m.z.x,
    x * m.x.y + y * m.y.y + z * m.z.y,
    x * m.x.z + y * m.y.z + z * m.z.z,
  )
}
