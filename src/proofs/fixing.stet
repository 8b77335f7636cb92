// What it means for a fix to work, and why those that aren't checked one by one do.
part of fixes

// The verdict on a list with these centering vectors and operations, as report.check claims it.
pub spec fn is_group(vectors: [Translation], listed: [Symmetry]) -> Bool {
  listed.size > 0
    and (every a in vectors {
      every b in vectors { counts_as_listed(vectors, a.plus(b)) }
    })
    and every centering: Centering {
      if is_centering_of(vectors, centering) { passes(centering, listed) }
    }
}

pub spec fn mends(listing: Listing, fix: Fix) -> Bool {
  match fix {
    :change(n, item) =>
      is_group_with(vectors_without(listing, n), operations_without(listing, n), item)
    :add(item) => is_group_with(all_vectors(listing), all_operations(listing), item)
    :delete(n) => is_group(vectors_without(listing, n), operations_without(listing, n))
  }
}

spec fn is_group_with(vectors: [Translation], listed: [Symmetry], item: Item) -> Bool {
  match item {
    :operation(operation) => is_group(vectors, listed + [operation])
    :centering(vector) => is_group(vectors + [vector], listed)
  }
}

spec fn all_vectors(listing: Listing) -> [Translation] {
  listing.centering_lines.map(line => line.vector)
}

spec fn all_operations(listing: Listing) -> [Symmetry] {
  listing.entries.map(entry => entry.operation)
}

spec fn vectors_without(listing: Listing, n: Int) -> [Translation] {
  listing.centering_lines.filter(line => line.line_number != n).map(line => line.vector)
}

spec fn operations_without(listing: Listing, n: Int) -> [Symmetry] {
  listing.entries.filter(entry => entry.line_number != n).map(entry => entry.operation)
}

spec fn counts_as_listed(vectors: [Translation], t: Translation) -> Bool {
  t == no_translation or vectors.has(t)
}

spec fn is_centering_of(vectors: [Translation], centering: Centering) -> Bool {
  every t: Translation { centering.vectors.has(t) == counts_as_listed(vectors, t) }
}

spec fn passes(centering: Centering, listed: [Symmetry]) -> Bool {
  groups.has_no_duplicates(centering, listed) and groups.is_closed(centering, listed)
}

// The order in which a centering holds its vectors makes no difference.
proof fn any_centering_will_do(vectors: [Translation], centering: Centering, listed: [Symmetry]) {
  require is_centering_of(vectors, centering), passes(centering, listed), listed.size > 0
  claim is_group(vectors, listed)

  prove every other: Centering {
    if is_centering_of(vectors, other) { passes(other, listed) }
  } by {
    prove every a: Operation {
      every b: Operation { are_alike(centering, a, b) == are_alike(other, a, b) }
    } by {
      closure.alike_by_difference(centering, a, b)
    }

    prove every a: Operation {
      is_present(centering, listed, a) == is_present(other, listed, a)
    }
  }
}

spec fn is_form_of(vectors: [Translation], form: Item, item: Item) -> Bool {
  match (form, item) {
    (:operation(a), :operation(b)) =>
      a.matrix == b.matrix and counts_as_listed(vectors, a.translation.minus(b.translation))
    else => form == item
  }
}

proof fn any_form_will_do(vectors: [Translation], listed: [Symmetry], form: Item, item: Item) {
  require is_form_of(vectors, form, item), is_group_with(vectors, listed, item)
  claim is_group_with(vectors, listed, form)

  if form is :operation(a) and item is :operation(b) {
    prove every centering: Centering {
      if is_centering_of(vectors, centering) { passes(centering, listed + [a]) }
    } by {
      alike_will_do(centering, listed, a, b)
    }
  }
}

proof fn alike_will_do(centering: Centering, listed: [Symmetry], a: Symmetry, b: Symmetry) {
  require are_alike(centering, a, b), passes(centering, listed + [b])
  claim passes(centering, listed + [a])

  prove every c: Operation {
    are_alike(centering, c, a) == are_alike(centering, c, b)
      and are_alike(centering, a, c) == are_alike(centering, b, c)
  } by {
    closure.classes_match(centering, a, b)
    closure.classes_match(centering, c, a)
    closure.classes_match(centering, a, c)
  }
}

spec fn is_spare(vectors: [Translation], vector: Translation) -> Bool {
  vector == no_translation or any i in 0..vectors.size {
    any j in 0..i { vectors[i] == vector and vectors[j] == vector }
  }
}

proof fn same_vectors_will_do(
  some_vectors: [Translation],
  others: [Translation],
  listed: [Symmetry],
) {
  require every t: Translation {
    counts_as_listed(some_vectors, t) == counts_as_listed(others, t)
  }

  require is_group(some_vectors, listed)
  claim is_group(others, listed)
}

proof fn spare_line_will_do(listing: Listing, line: CenteringLine, item: Item) {
  require lists.has_distinct_numbers(listing), listing.centering_lines.has(line)
  require is_spare(all_vectors(listing), line.vector), mends(listing, :add(item))
  claim mends(listing, :change(line.line_number, item))

  spec before = all_vectors(listing)
  spec after = vectors_without(listing, line.line_number)
  prove every other in listing.centering_lines {
    if other.line_number != line.line_number { after.has(other.vector) }
  }

  prove counts_as_listed(after, line.vector)
  match item {
    :operation(operation) =>
      same_vectors_will_do(before, after, all_operations(listing) + [operation])
    :centering(vector) =>
      same_vectors_will_do(before + [vector], after + [vector], all_operations(listing))
  }
}
