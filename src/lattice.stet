// A lattice's centering vectors, and translations up to centering.
import ./translations { Translation, no_translation }

// `vectors` has the listed vectors and the zero vector. Without their sums, "differs by a centering
// vector" wouldn't divide operations into classes.
pub type Centering { pub readonly vectors: Set<Translation> }
  claim @vectors.has(no_translation)
  claim has_sums(@vectors)

pub data IncompleteCentering { missing_sums: Set<Translation> }

spec fn has_sums(vectors: Set<Translation>) -> Bool {
  every a in vectors {
    every b in vectors { vectors.has(a.plus(b)) }
  }
}

// Two of the listed vectors add up to `sum`, which is neither listed nor zero.
pub spec fn is_missing_sum(listed: [Translation], sum: Translation) -> Bool {
  sum != no_translation and not listed.has(sum) and any a in listed {
    any b in listed { a.plus(b) == sum }
  }
}

pub fn Centering.new(listed: [Translation]) -> Centering {
  claim if succeeds {
    every t: Translation {
      result.vectors.has(t) == (t == no_translation or listed.has(t))
    }
  }

  claim succeeds == every a in listed {
    every b in listed { a.plus(b) == no_translation or listed.has(a.plus(b)) }
  }

  claim if fails incomplete {
    every t: Translation { incomplete.missing_sums.has(t) == is_missing_sum(listed, t) }
  }

  vectors = with_zero(listed)
  if find_open_pair(listed) is none { return Centering { vectors } }

  missing_sums = missing_sums_of(vectors)
  prove every t in missing_sums { is_missing_sum(listed, t) }

  prove every a in listed {
    every b in listed { vectors.has(a.plus(b)) or missing_sums.has(a.plus(b)) }
  }

  fail IncompleteCentering { missing_sums }
}

fn with_zero(listed: [Translation]) -> Set<Translation> {
  claim every t: Translation { result.has(t) == (t == no_translation or listed.has(t)) }

  var vectors = Set.of(listed)
  vectors.add(no_translation)
  vectors
}

// Returns two listed vectors whose sum is missing, if there are any, without adding every pair.
pub fn find_open_pair(listed: [Translation]) -> (Translation, Translation)? {
  claim if result is some((a, b)) {
    listed.has(a) and listed.has(b) and is_missing_sum(listed, a.plus(b))
  }

  claim if result is none { has_sums(with_zero(listed)) }

  // If adding `a` never leads out of the vectors, and nor does adding `b`, then nor does adding
  // their sum. So each vector that's tried about doubles the number that needn't be.
  vectors = with_zero(listed)
  var cleared = Set<Translation>()
  for i, b in listed {
    invariant every c in cleared { stays_within(vectors, c) }
    invariant every k in 0..i { cleared.has(listed[k]) }

    if cleared.has(b) { continue }
    cleared.add(b)
    for j, a in listed {
      invariant if stays_within(vectors, b) {
        every c in cleared { stays_within(vectors, c) }
      }

      invariant every k in 0..=i { cleared.has(listed[k]) }
      invariant every k in 0..j { vectors.has(listed[k].plus(b)) }

      if not vectors.has(a.plus(b)) { return (a, b) }
      proof sum_stays_within(vectors, a, b)
      if cleared.has(a) { cleared.add(a.plus(b)) }
    }

    prove no_translation.plus(b) == b
    prove stays_within(vectors, b)
  }

  prove every b in vectors { stays_within(vectors, b) } by {
    prove every a: Translation { a.plus(no_translation) == a }
  }

  none
}

spec fn stays_within(vectors: Set<Translation>, b: Translation) -> Bool {
  every a in vectors { vectors.has(a.plus(b)) }
}

proof fn sum_stays_within(vectors: Set<Translation>, a: Translation, b: Translation) {
  claim if stays_within(vectors, a) and stays_within(vectors, b) {
    stays_within(vectors, a.plus(b))
  }

  prove every c in vectors { c.plus(a.plus(b)) == c.plus(a).plus(b) }
}

fn missing_sums_of(vectors: Set<Translation>) -> Set<Translation> {
  claim result.is_empty() == has_sums(vectors)
  claim every sum in result {
    not vectors.has(sum) and any a in vectors {
      any b in vectors { a.plus(b) == sum }
    }
  }

  claim every a in vectors {
    every b in vectors { vectors.has(a.plus(b)) or result.has(a.plus(b)) }
  }

  var missing = Set<Translation>()
  for a in vectors {
    for b in vectors {
      if not vectors.has(a.plus(b)) { missing.add(a.plus(b)) }
    }
  }

  missing
}

// Picks one translation to stand for all those that differ from `t` by a centering vector.
pub fn Centering.representative(self, t: Translation) -> Translation {
  claim @vectors.has(result.minus(t))
  claim every vector in @vectors { rank(result) <= rank(t.plus(vector)) }

  var least = t
  for vector in @vectors {
    if rank(t.plus(vector)) < rank(least) { least = t.plus(vector) }
  }

  least
}

fn rank(t: Translation) -> Int { 144 * t.x + 12 * t.y + t.z }

pub proof fn representatives_match(centering: Centering, a: Translation, b: Translation) {
  claim (centering.representative(a) == centering.representative(b))
    == centering.vectors.has(a.minus(b))

  spec for_a = centering.representative(a)
  spec for_b = centering.representative(b)
  if for_a == for_b {
    // Centering vectors lead from `a` to the shared representative, and from there to `b`.
    differs_both_ways(centering, for_a, a)
    differences_add(centering, a, for_a, b)
  }

  if centering.vectors.has(a.minus(b)) {
    // Each representative differs from the other's translation by a centering vector too.
    differences_add(centering, for_a, a, b)
    differences_add(centering, for_b, b, a)
    prove b.plus(for_a.minus(b)) == for_a and a.plus(for_b.minus(a)) == for_b

    // Each representative was a candidate for the other, so neither ranks lower.
    prove rank(for_a) == rank(for_b)
  }
}

proof fn differences_add(centering: Centering, a: Translation, b: Translation, c: Translation) {
  require centering.vectors.has(a.minus(b)), centering.vectors.has(b.minus(c))
  claim centering.vectors.has(a.minus(c))

  prove a.minus(b).plus(b.minus(c)) == a.minus(c)
}

// Twelve of any vector make whole cells, so eleven of it make its opposite.
proof fn differs_both_ways(centering: Centering, a: Translation, b: Translation) {
  require centering.vectors.has(a.minus(b))
  claim centering.vectors.has(b.minus(a))

  spec one = a.minus(b)
  spec two = one.plus(one)
  spec four = two.plus(two)
  spec eight = four.plus(four)
  prove centering.vectors.has(two)
  prove centering.vectors.has(four)
  prove centering.vectors.has(eight)
  prove centering.vectors.has(eight.plus(two))
  prove eight.plus(two).plus(one) == b.minus(a)
}
