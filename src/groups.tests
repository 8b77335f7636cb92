import ./helpers { centering_of, operations_of }
import ./notation { parse_vector }

fn is_group(text: Str, vectors: [Str] = []) -> Bool {
  check(centering_of(vectors), operations_of(text)).is_group()
}

test "a group has no duplicates and lacks no product" {
  expect is_group("x,y,z") and is_group("-x,-y,-z x,y,z")
  expect not is_group("x,y,z x,y,z") and not is_group("-x,-y,-z")
}

test "the identity may be listed with a centering vector added" {
  expect is_group("x+1/2,y+1/2,z -x,y,-z", ["1/2,1/2,0"])
}

test "rotations that don't suit the centering aren't a group, though no product is missing" {
  threefold = "x,y,z z,x,y y,z,x"
  vector = parse_vector("1/2,1/2,0")
  expect check(centering_of(["1/2,1/2,0"]), operations_of(threefold)) == Findings {
    duplicates: [],
    missing: [],
    misfits: [Misfit { at: 1, vector }, Misfit { at: 2, vector }],
  }

  expect is_group(threefold, ["1/2,1/2,1/2"])
}

test "they are one if the rest of the centering is listed as operations" {
  expect is_group("x,y,z z,x,y y,z,x x,y+1/2,z+1/2 z,x+1/2,y+1/2 y,z+1/2,x+1/2", ["1/2,1/2,0"])
}
