// Decides whether a list of operations is a group. `find_flaw` gives the verdict, both on a file
// and on each fix that's tried. The searches for all of a list's problems only explain that
// verdict.
import ./closure {
  Product, alike_by_difference, are_alike, cancels, class_of, classes_match, is_present,
}
import ./lattice { Centering }
import ./operations { Operation, Symmetry, compose, identity, rotate }
import ./translations { Translation }

part proofs/group

// The operation at `at` turns a centering vector into a translation that the list doesn't have.
pub data Misfit { at: Size, vector: Translation }

// This covers all that the list stands for: each operation, plus any centering vector.
pub spec fn is_closed(centering: Centering, listed: [Symmetry]) -> Bool {
  every a: Symmetry {
    every b: Symmetry {
      if is_present(centering, listed, a) and is_present(centering, listed, b) {
        is_present(centering, listed, compose(a, b))
      }
    }
  }
}

pub spec fn has_no_duplicates(centering: Centering, listed: [Symmetry]) -> Bool {
  every i in 0..listed.size {
    every j in 0..i { not are_alike(centering, listed[i], listed[j]) }
  }
}

spec fn fits_centering(centering: Centering, listed: [Symmetry], operation: Symmetry) -> Bool {
  every vector in centering.vectors {
    is_present(centering, listed, after_shift(operation, vector))
  }
}

spec fn suits_centering(centering: Centering, listed: [Symmetry]) -> Bool {
  every operation in listed { fits_centering(centering, listed, operation) }
}

spec fn is_misfit(centering: Centering, listed: [Symmetry], misfit: Misfit) -> Bool {
  misfit.at < listed.size
    and centering.vectors.has(misfit.vector)
    and not centering.vectors.has(rotate(listed[misfit.at].matrix, misfit.vector))
    and not is_present(centering, listed, after_shift(listed[misfit.at], misfit.vector))
}

// One reason why a list isn't a group.
pub type Flaw = duplicates(Size, Size) | missing(Product) | misfit(Size)

pub spec fn is_lacked(centering: Centering, listed: [Symmetry], product: Product) -> Bool {
  closure.is_product_of(listed, product) and not is_present(centering, listed, product.operation)
}

// Returns none for a group. It stops at the first flaw, and doesn't multiply every pair.
pub fn find_flaw(centering: Centering, listed: [Symmetry]) -> Flaw? {
  require listed.size > 0
  claim (result is none) == (has_no_duplicates(centering, listed) and is_closed(centering, listed))
  claim if result is none { is_present(centering, listed, identity) }
  claim if result is some(:duplicates(i, j)) { i < j < listed.size }
  claim if result is some(:missing(product)) { is_lacked(centering, listed, product) }
  claim if result is some(:misfit(at)) { at < listed.size }

  prove if has_no_duplicates(centering, listed) and is_closed(centering, listed) {
    has_products(centering, listed) and suits_centering(centering, listed)
  } by {
    group_passes(centering, listed)
  }

  var positions = Map<Operation, Size>()
  for at, operation in listed {
    invariant are_positions(centering, listed, positions, at)

    class = class_of(centering, operation)
    if positions.get(class) is some(earlier) {
      proof classes_match(centering, operation, listed[earlier])
      return :duplicates(earlier, at)
    }

    positions[class] = at
  }

  if find_one_missing(centering, listed, positions) is some(product) { return :missing(product) }
  if find_misfits(centering, listed).first() is some(misfit) { return :misfit(misfit.at) }
  proof closed_with_centering(centering, listed)
  proof has_identity(centering, listed)
  none
}

// If multiplying by `a` never leads out of the list, and nor does multiplying by `b`, then nor does
// multiplying by their product. So each operation that's tried about doubles the number that
// needn't be. That takes for granted that the operations suit the centering.
fn find_one_missing(
  centering: Centering,
  listed: [Symmetry],
  positions: Map<Operation, Size>,
) -> Product? {
  proved require are_positions(centering, listed, positions, listed.size)
  claim if result is some(product) { is_lacked(centering, listed, product) }
  claim if result is none and suits_centering(centering, listed) { has_products(centering, listed) }

  var is_cleared = List.filled(listed.size, false)
  for first in 0..listed.size {
    invariant if suits_centering(centering, listed) {
      all_stay_within(centering, listed, is_cleared)
    }

    invariant every i in 0..first { is_cleared[i] }

    if is_cleared[first] { continue }
    is_cleared[first] = true
    for second in 0..listed.size {
      invariant if suits_centering(centering, listed)
          and stays_within(centering, listed, listed[first]) {
        all_stay_within(centering, listed, is_cleared)
      }

      invariant every i in 0..second {
        is_present(centering, listed, compose(listed[i], listed[first]))
      }

      operation = compose(listed[second], listed[first])
      proof finds_position(centering, listed, positions, operation)
      at = positions.get(class_of(centering, operation))
        else return Product { operation, second, first }
      proof product_stays_within(centering, listed, listed[second], listed[first], listed[at])
      if is_cleared[second] { is_cleared[at] = true }
    }
  }

  none
}

// Products of listed operations don't show whether the rotations suit the centering. A threefold
// axis along the cell's diagonal closes by itself, but not in a C-centered cell.
pub fn find_misfits(centering: Centering, listed: [Symmetry]) -> List<Misfit> {
  claim every misfit in result { is_misfit(centering, listed, misfit) }
  claim every at, operation in listed {
    fits_centering(centering, listed, operation) or any misfit in result { misfit.at == at }
  }

  claim result.is_empty() == suits_centering(centering, listed)

  present = closure.classes_of(centering, listed)
  var misfits = List<Misfit>()
  for at, operation in listed {
    invariant every misfit in misfits { is_misfit(centering, listed, misfit) }
    invariant every i in 0..at {
      fits_centering(centering, listed, listed[i]) or any misfit in misfits { misfit.at == i }
    }

    invariant misfits.is_empty()
      == every i in 0..at { fits_centering(centering, listed, listed[i]) }

    // The first test only saves time, since finding a class is slow if there are many vectors.
    stray = centering.vectors.keys().first_where(vector => {
      not centering.vectors.has(rotate(operation.matrix, vector))
        and not present.has(class_of(centering, after_shift(operation, vector)))
    })

    if stray is some(vector) {
      prove not centering.vectors.has(rotate(operation.matrix, vector)) by {
        alike_by_difference(centering, after_shift(operation, vector), operation)
        prove after_shift(operation, vector).translation.minus(operation.translation)
          == rotate(operation.matrix, vector)
      }

      misfits.push(Misfit { at, vector })
    }
  }

  misfits
}

// The verdict and the problems agree: the three searches find nothing exactly when it's a group.
pub proof fn problems_match_verdict(centering: Centering, listed: [Symmetry]) {
  require listed.size > 0
  claim if closure.find_duplicates(centering, listed) returns duplicates
      and closure.find_missing(centering, listed) returns missing
      and find_misfits(centering, listed) returns misfits {
    (duplicates.is_empty() and missing.is_empty() and misfits.is_empty())
        == (has_no_duplicates(centering, listed) and is_closed(centering, listed))
      and if duplicates.is_empty() and missing.is_empty() {
        is_present(centering, listed, identity)
      }
  }

  if closure.find_duplicates(centering, listed) returns duplicates
      and closure.find_missing(centering, listed) returns missing
      and find_misfits(centering, listed) returns misfits {
    prove if duplicates.first() is some(group) {
      (i, j) = (max(group[0], group[1]), min(group[0], group[1]))
      j < i and group.has(i) and group.has(j) and are_alike(centering, listed[i], listed[j])
    }

    prove if missing.first() is some(product) { is_lacked(centering, listed, product) }

    // Each search finds nothing exactly when its own part of being a group holds.
    prove duplicates.is_empty() == has_no_duplicates(centering, listed)

    // With every product, and no misfit, the list is closed.
    prove missing.is_empty() == has_products(centering, listed)
    if duplicates.is_empty() and missing.is_empty() { has_identity(centering, listed) }
    if missing.is_empty() and misfits.is_empty() { closed_with_centering(centering, listed) }
    if duplicates.is_empty() and is_closed(centering, listed) { group_passes(centering, listed) }
  }
}

// Returns the operation that moves by `vector`, and then applies `operation`.
fn after_shift(operation: Symmetry, vector: Translation) -> Symmetry {
  claim result == compose(operation, Operation { ..identity, translation: vector })

  Operation {
    ..operation,
    translation: rotate(operation.matrix, vector).plus(operation.translation),
  }
}
