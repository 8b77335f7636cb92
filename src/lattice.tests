import ./helpers { centering_of, subsets_of }
import ./notation { parse_vector }

test "the usual centerings are complete" {
  expect centering_of([]).vectors.size == 1
  expect centering_of(["1/2,1/2,1/2"]).vectors.size == 2
  expect centering_of(["2/3,1/3,1/3", "1/3,2/3,2/3"]).vectors.size == 3
  expect centering_of(["0,1/2,1/2", "1/2,0,1/2", "1/2,1/2,0"]).vectors.size == 4
}

test "the zero vector and repeats add nothing" {
  expect centering_of(["0,0,0", "1/2,1/2,0", "-1/2,1/2,1"]).vectors.size == 2
}

test "the sums that aren't listed are named" {
  expect centering_of(["2/3,1/3,1/3"]) fails IncompleteCentering {
    missing_sums: Set.of([parse_vector("1/3,2/3,2/3")]),
  }

  expect centering_of(["0,1/2,1/2", "1/2,0,1/2"]) fails IncompleteCentering {
    missing_sums: Set.of([parse_vector("1/2,1/2,0")]),
  }
}

test "every missing sum is named, but not the sums of those" {
  sums = ["1/2,0,0", "1/4,1/2,0", "1/4,0,1/2", "0,1/2,1/2"].map(text => parse_vector(text))
  expect centering_of(["1/4,0,0", "0,1/2,0", "0,0,1/2"]) fails IncompleteCentering {
    missing_sums: Set.of(sums),
  }
}

test "translations that differ by a centering vector share a representative" {
  centering = centering_of(["1/2,1/2,0"])
  expect centering.representative(parse_vector("3/4,1/4,1/3")) == parse_vector("1/4,3/4,1/3")
  expect centering.representative(parse_vector("1/4,3/4,1/3")) == parse_vector("1/4,3/4,1/3")
  expect centering.representative(parse_vector("1/4,1/4,1/3")) == parse_vector("1/4,1/4,1/3")
}

test "the quick search finds a missing sum whenever there's one" {
  for listed in subsets_of(List.filled_by(12, x => Translation { ..no_translation, x })) {
    expect (find_open_pair(listed) is none) == missing_sums_of(with_zero(listed)).is_empty()
  }
}
