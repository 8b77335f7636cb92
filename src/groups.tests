import ./helpers { centering_of, operations_of, subsets_of }
import ./notation { parse_operation, parse_vector }

// Returns the verdict, and expects the searches for every problem to agree with it.
fn is_group(text: Str, vectors: [Str] = []) -> Bool {
  (centering, listed) = (centering_of(vectors), operations_of(text))
  verdict = find_flaw(centering, listed) is none
  has_no_problems = closure.find_duplicates(centering, listed).is_empty()
    and closure.find_missing(centering, listed).is_empty()
    and find_misfits(centering, listed).is_empty()
  expect verdict == has_no_problems
  verdict
}

test "a group has no duplicates and lacks no product" {
  expect is_group("x,y,z") and is_group("-x,-y,-z x,y,z")
  expect not is_group("x,y,z x,y,z") and not is_group("-x,-y,-z")
}

test "the identity may be listed with a centering vector added" {
  expect is_group("x+1/2,y+1/2,z -x,y,-z", ["1/2,1/2,0"])
}

test "rotations that don't suit the centering aren't a group, though no product is missing" {
  threefold = "x,y,z z,x,y y,z,x"
  vector = parse_vector("1/2,1/2,0")
  (centering, listed) = (centering_of(["1/2,1/2,0"]), operations_of(threefold))
  expect closure.find_duplicates(centering, listed).is_empty()
  expect closure.find_missing(centering, listed).is_empty()
  expect find_misfits(centering, listed) == [Misfit { at: 1, vector }, Misfit { at: 2, vector }]

  expect is_group(threefold, ["1/2,1/2,1/2"])
}

test "rotations that don't suit the centering are a group if the rest of it is listed as operations" {
  expect is_group("x,y,z z,x,y y,z,x x,y+1/2,z+1/2 z,x+1/2,y+1/2 y,z+1/2,x+1/2", ["1/2,1/2,0"])
}

test "a flaw says which operations it's about" {
  primitive = centering_of([])
  expect find_flaw(primitive, operations_of("x,y,z -x,y,z x+1,y,z")) == :duplicates(0, 2)
  expect find_flaw(primitive, operations_of("x,y,z -x,y,z x,-y,z"))
    == :missing(Product { operation: parse_operation("-x,-y,z"), second: 2, first: 1 })
  expect find_flaw(centering_of(["1/2,1/2,0"]), operations_of("x,y,z x,z,y")) == :misfit(1)
}

test "the verdict agrees with the searches for every problem, on every part of a group" {
  group = "x,y,z -x,-y,z -y,x,z y,-x,z -x,y,z x,-y,z y,x,z -y,-x,z".words().list()
  vectors = each(List<Str>(), ["1/2,0,0"], ["1/2,1/2,0"])
  for members in subsets_of(group)[1..] { _ = is_group(members.join(" "), vectors) }
}
