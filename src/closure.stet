// Compares operations up to centering, and lists all of a list's duplicates and missing products
// for its report. Operations are named by their positions.
import ./lattice { Centering }
import ./operations { Operation, Symmetry, compose }
import ./translations { is_whole_cells }

// The matrices match, and the translations differ by a centering vector, modulo whole cells.
pub spec fn are_alike(centering: Centering, a: Operation, b: Operation) -> Bool {
  (s, t) = (a.translation, b.translation)
  a.matrix == b.matrix and any c in centering.vectors {
    is_whole_cells(s.x - t.x - c.x, s.y - t.y - c.y, s.z - t.z - c.z)
  }
}

// A key that operations share if they're the same up to centering.
pub fn class_of(centering: Centering, operation: Operation) -> Operation {
  Operation { ..operation, translation: centering.representative(operation.translation) }
}

pub proof fn classes_match(centering: Centering, a: Operation, b: Operation) {
  claim (class_of(centering, a) == class_of(centering, b)) == are_alike(centering, a, b)

  lattice.representatives_match(centering, a.translation, b.translation)
}

pub proof fn alike_by_difference(centering: Centering, a: Operation, b: Operation) {
  claim are_alike(centering, a, b)
    == (a.matrix == b.matrix and centering.vectors.has(a.translation.minus(b.translation)))
}

// Two operations are alike exactly when their products with the same first one are.
pub proof fn cancels(centering: Centering, a: Symmetry, b: Symmetry, first: Symmetry) {
  claim are_alike(centering, compose(a, first), compose(b, first)) == are_alike(centering, a, b)

  operations.matrices_cancel(a, b, first)

  // Equal matrices turn `first`'s translation alike, so it drops out of the difference.
  prove if a.matrix == b.matrix {
    compose(a, first).translation.minus(compose(b, first).translation)
      == a.translation.minus(b.translation)
  }
}

// Returns each group of two or more operations that duplicate one another.
pub fn find_duplicates(centering: Centering, listed: [Symmetry]) -> List<List<Size>> {
  claim every group in result {
    group.size >= 2 and group.all_distinct(at => at) and every at in group { at < listed.size }
  }

  claim every i in 0..listed.size {
    every j in 0..i {
      are_alike(centering, listed[i], listed[j])
        == any group in result { group.has(i) and group.has(j) }
    }
  }

  classes = positions_of(listed.map(operation => class_of(centering, operation)))
  prove every a in listed {
    every b in listed {
      (class_of(centering, a) == class_of(centering, b)) == are_alike(centering, a, b)
    }
  } by {
    classes_match(centering, a, b)
  }

  groups = classes.values().filter(group => group.size >= 2)
  prove every i in 0..listed.size {
    every j in 0..i {
      if are_alike(centering, listed[i], listed[j]) {
        any group in groups { group.has(i) and group.has(j) }
      }
    }
  } by {
    spec class = class_of(centering, listed[i])
    spec group = classes[class]
    prove classes.values().has(group)
  }

  groups
}

// Returns the positions at which each key appears.
fn positions_of(keys: [Operation]) -> Map<Operation, List<Size>> {
  claim has_positions(result, keys, keys.size)

  var positions = Map<Operation, List<Size>>()
  for at, key in keys {
    invariant has_positions(positions, keys, at)

    positions.get_or_insert(key, []).push(at)
  }

  positions
}

spec fn has_positions(positions: Map<Operation, List<Size>>, keys: [Operation], end: Int) -> Bool {
  0 <= end <= keys.size
    and (every at in 0..end { positions.get(keys[at]) is some(group) and group.has(at) })
    and every key, group in positions {
      group.all_distinct(at => at) and every at in group { at < end and keys[at] == key }
    }
}

pub spec fn is_present(centering: Centering, listed: [Symmetry], operation: Operation) -> Bool {
  any other in listed { are_alike(centering, operation, other) }
}

pub fn classes_of(centering: Centering, listed: [Symmetry]) -> Set<Operation> {
  claim every operation: Operation {
    result.has(class_of(centering, operation)) == is_present(centering, listed, operation)
  }

  prove every operation: Operation {
    every other in listed {
      (class_of(centering, operation) == class_of(centering, other))
        == are_alike(centering, operation, other)
    }
  } by {
    classes_match(centering, operation, other)
  }

  Set.of(listed.map(operation => class_of(centering, operation)))
}

// `operation` applies the listed operation at `first`, and then the one at `second`.
pub data Product { operation: Operation, second: Size, first: Size }

pub spec fn is_product_of(listed: [Symmetry], product: Product) -> Bool {
  product.second < listed.size
    and product.first < listed.size
    and product.operation == compose(listed[product.second], listed[product.first])
}

// Multiplies every pair, and returns the products that the list lacks, once each up to centering.
pub fn find_missing(centering: Centering, listed: [Symmetry]) -> List<Product> {
  claim every product in result {
    is_product_of(listed, product) and not is_present(centering, listed, product.operation)
  }

  claim every a in listed {
    every b in listed {
      is_present(centering, listed, compose(a, b))
        or any product in result { are_alike(centering, compose(a, b), product.operation) }
    }
  }

  claim every i in 0..result.size {
    every j in 0..i {
      not are_alike(centering, result[i].operation, result[j].operation)
    }
  }

  present = classes_of(centering, listed)
  missing = products_outside(centering, listed, present)
  products = missing.values()

  prove every a in listed {
    every b in listed {
      is_present(centering, listed, compose(a, b))
        or any product in products { are_alike(centering, compose(a, b), product.operation) }
    }
  } by {
    spec class = class_of(centering, compose(a, b))
    prove is_known(centering, present, missing, compose(a, b))
    if missing.get(class) is some(product) {
      classes_match(centering, compose(a, b), product.operation)
    }
  }

  prove every i in 0..products.size {
    every j in 0..i {
      not are_alike(centering, products[i].operation, products[j].operation)
    }
  } by {
    prove missing.entry_list()[i].key != missing.entry_list()[j].key
  }

  products
}

// Returns the first product found in each class that isn't in `present`.
fn products_outside(
  centering: Centering,
  listed: [Symmetry],
  present: Set<Operation>,
) -> Map<Operation, Product> {
  claim are_missing(centering, listed, present, result)
  claim every a in listed {
    every b in listed { is_known(centering, present, result, compose(a, b)) }
  }

  var missing = Map<Operation, Product>(), tried = Map<Operation, Size>()
  for second in 0..listed.size {
    invariant are_missing(centering, listed, present, missing)
    invariant every class, at in tried { at < second and class_of(centering, listed[at]) == class }
    invariant every i in 0..second {
      every j in 0..listed.size {
        is_known(centering, present, missing, compose(listed[i], listed[j]))
      }
    }

    // Duplicates give the same products when they come second. That needn't be so when they come
    // first, since the other operation may not suit the centering.
    second_class = class_of(centering, listed[second])
    if tried.get(second_class) is some(earlier) {
      prove every j in 0..listed.size {
        class_of(centering, compose(listed[second], listed[j]))
          == class_of(centering, compose(listed[earlier], listed[j]))
      } by {
        classes_match(centering, listed[second], listed[earlier])
        cancels(centering, listed[second], listed[earlier], listed[j])
        classes_match(
          centering,
          compose(listed[second], listed[j]),
          compose(listed[earlier], listed[j]),
        )
      }

      continue
    }

    tried[second_class] = second
    for first in 0..listed.size {
      invariant are_missing(centering, listed, present, missing)
      invariant every i in 0..second {
        every j in 0..listed.size {
          is_known(centering, present, missing, compose(listed[i], listed[j]))
        }
      }

      invariant every j in 0..first {
        is_known(centering, present, missing, compose(listed[second], listed[j]))
      }

      operation = compose(listed[second], listed[first])
      class = class_of(centering, operation)
      if not present.has(class) and not missing.has(class) {
        missing[class] = Product { operation, second, first }
      }
    }
  }

  missing
}

spec fn are_missing(
  centering: Centering,
  listed: [Symmetry],
  present: Set<Operation>,
  missing: Map<Operation, Product>,
) -> Bool {
  every class, product in missing {
    is_product_of(listed, product)
      and class == class_of(centering, product.operation)
      and not present.has(class)
  }
}

spec fn is_known(
  centering: Centering,
  present: Set<Operation>,
  missing: Map<Operation, Product>,
  operation: Operation,
) -> Bool {
  present.has(class_of(centering, operation)) or missing.has(class_of(centering, operation))
}
