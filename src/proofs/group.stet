// Why a list that passes the checks is a group.
part of groups

spec fn has_products(centering: Centering, listed: [Symmetry]) -> Bool {
  every a in listed {
    every b in listed { is_present(centering, listed, compose(a, b)) }
  }
}

// Multiplying by the first operation sends different classes to different classes. There are only
// so many, so some operation is sent to the first one's own class, and that's the identity.
proof fn has_identity(centering: Centering, listed: [Symmetry]) {
  require listed.size > 0, has_no_duplicates(centering, listed), has_products(centering, listed)
  claim is_present(centering, listed, identity)

  spec first = listed[0]
  spec classes = listed.map(operation => class_of(centering, operation))
  prove every i in 0..listed.size {
    every j in 0..i {
      class_of(centering, compose(listed[i], first))
        != class_of(centering, compose(listed[j], first))
    }
  } by {
    cancels(centering, listed[i], listed[j], first)
    classes_match(centering, compose(listed[i], first), compose(listed[j], first))
  }

  prove every a in listed { classes.has(class_of(centering, compose(a, first))) } by {
    spec other = listed_like(centering, listed, compose(a, first))
    classes_match(centering, compose(a, first), other)
  }

  pigeonhole(listed, a => class_of(centering, compose(a, first)), classes)
  prove classes[0] == class_of(centering, first)
  if listed.first_where(a => class_of(centering, compose(a, first)) == classes[0]) is some(a) {
    prove compose(identity, first) == first
    classes_match(centering, compose(identity, first), compose(a, first))
    cancels(centering, identity, a, first)
  }
}

proof fn closed_with_centering(centering: Centering, listed: [Symmetry]) {
  require has_products(centering, listed)
  require suits_centering(centering, listed)
  claim is_closed(centering, listed)

  prove every a: Symmetry {
    every b: Symmetry {
      if is_present(centering, listed, a) and is_present(centering, listed, b) {
        is_present(centering, listed, compose(a, b))
      }
    }
  } by {
    product_is_present(centering, listed, a, b)
  }
}

// `b` is a listed operation and then a centering vector. That vector can be taken as part of `a`.
proof fn product_is_present(centering: Centering, listed: [Symmetry], a: Symmetry, b: Symmetry) {
  require has_products(centering, listed)
  require suits_centering(centering, listed)
  require is_present(centering, listed, a), is_present(centering, listed, b)
  claim is_present(centering, listed, compose(a, b))

  spec listed_a = listed_like(centering, listed, a)
  spec listed_b = listed_like(centering, listed, b)
  spec vector = b.translation.minus(listed_b.translation)
  alike_by_difference(centering, b, listed_b)
  spec shifted = after_shift(listed_a, vector)
  spec listed_shifted = listed_like(centering, listed, shifted)
  spec product = listed_like(centering, listed, compose(listed_shifted, listed_b))

  cancels(centering, a, listed_a, b)
  shift_moves_across(listed_a, b, listed_b)
  cancels(centering, shifted, listed_shifted, listed_b)
  alike_in_turn(centering, compose(a, b), compose(listed_a, b), compose(listed_shifted, listed_b))
  alike_in_turn(centering, compose(a, b), compose(listed_shifted, listed_b), product)
}

proof fn group_passes(centering: Centering, listed: [Symmetry]) {
  require listed.size > 0, has_no_duplicates(centering, listed), is_closed(centering, listed)
  claim has_products(centering, listed)
  claim suits_centering(centering, listed)

  prove every a in listed { is_present(centering, listed, a) }

  has_identity(centering, listed)
  prove every a in listed {
    every vector in centering.vectors { is_present(centering, listed, after_shift(a, vector)) }
  } by {
    spec shift = Operation { ..identity, translation: vector }
    alike_in_turn(centering, shift, identity, listed_like(centering, listed, identity))
  }
}

spec fn listed_like(centering: Centering, listed: [Symmetry], operation: Operation) -> Symmetry {
  require is_present(centering, listed, operation)
  claim listed.has(result) and are_alike(centering, operation, result)

  listed.first_where(other => are_alike(centering, operation, other)) else never
}

proof fn alike_in_turn(centering: Centering, a: Operation, b: Operation, c: Operation) {
  require are_alike(centering, a, b), are_alike(centering, b, c)
  claim are_alike(centering, a, c)

  classes_match(centering, a, b)
  classes_match(centering, b, c)
}

proof fn shift_moves_across(a: Symmetry, b: Symmetry, c: Symmetry) {
  require b.matrix == c.matrix
  claim compose(a, b) == compose(after_shift(a, b.translation.minus(c.translation)), c)

  operations.rotation_is_linear(a.matrix, b.translation.minus(c.translation), c.translation)
}

// `positions` has the class of each operation before `end`, and no others.
spec fn are_positions(
  centering: Centering,
  listed: [Symmetry],
  positions: Map<Operation, Size>,
  end: Int,
) -> Bool {
  0 <= end <= listed.size
    and (every at in 0..end { positions.get(class_of(centering, listed[at])) == some(at) })
    and every class, at in positions { at < end and class_of(centering, listed[at]) == class }
}

proof fn finds_position(
  centering: Centering,
  listed: [Symmetry],
  positions: Map<Operation, Size>,
  operation: Operation,
) {
  require are_positions(centering, listed, positions, listed.size)
  claim positions.has(class_of(centering, operation)) == is_present(centering, listed, operation)
  claim if positions.get(class_of(centering, operation)) is some(at) {
    at < listed.size and are_alike(centering, operation, listed[at])
  }

  prove every other in listed {
    (class_of(centering, operation) == class_of(centering, other))
      == are_alike(centering, operation, other)
  } by {
    classes_match(centering, operation, other)
  }
}

// Multiplying by `first` never leads out of the list.
spec fn stays_within(centering: Centering, listed: [Symmetry], first: Symmetry) -> Bool {
  every second in listed { is_present(centering, listed, compose(second, first)) }
}

spec fn all_stay_within(centering: Centering, listed: [Symmetry], is_cleared: [Bool]) -> Bool {
  is_cleared.size == listed.size and every at in 0..listed.size {
    if is_cleared[at] { stays_within(centering, listed, listed[at]) }
  }
}

proof fn product_stays_within(
  centering: Centering,
  listed: [Symmetry],
  b: Symmetry,
  c: Symmetry,
  product: Symmetry,
) {
  require are_alike(centering, compose(b, c), product)
  claim if suits_centering(centering, listed)
      and stays_within(centering, listed, b)
      and stays_within(centering, listed, c) {
    stays_within(centering, listed, product)
  }

  if suits_centering(centering, listed)
      and stays_within(centering, listed, b)
      and stays_within(centering, listed, c) {
    prove every a in listed { is_present(centering, listed, compose(a, product)) } by {
      spec vector = product.translation.minus(compose(b, c).translation)
      classes_match(centering, compose(b, c), product)
      classes_match(centering, product, compose(b, c))
      alike_by_difference(centering, product, compose(b, c))
      spec shifted = listed_like(centering, listed, after_shift(a, vector))
      shift_moves_across(a, product, compose(b, c))
      cancels(centering, after_shift(a, vector), shifted, compose(b, c))
      three_stay_within(centering, listed, shifted, b, c)
      spec like = listed_like(centering, listed, compose(shifted, compose(b, c)))
      alike_in_turn(centering, compose(a, product), compose(shifted, compose(b, c)), like)
    }
  }
}

proof fn three_stay_within(
  centering: Centering,
  listed: [Symmetry],
  a: Symmetry,
  b: Symmetry,
  c: Symmetry,
) {
  require is_present(centering, listed, compose(a, b)), stays_within(centering, listed, c)
  require Symmetry.of(compose(b, c)) is not none
  claim is_present(centering, listed, compose(a, compose(b, c)))

  spec ab = listed_like(centering, listed, compose(a, b))
  spec abc = listed_like(centering, listed, compose(ab, c))
  operations.composition_associates(a, b, c)
  cancels(centering, compose(a, b), ab, c)
  alike_in_turn(centering, compose(compose(a, b), c), compose(ab, c), abc)
}
