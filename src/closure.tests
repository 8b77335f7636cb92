import ./notation { parse_operation, parse_vector }

fn centering_of(vectors: [Str]) -> Centering { Centering(vectors.map(text => parse_vector(text))) }

fn operations_of(text: Str) -> List<Symmetry> { text.words().map(word => parse_operation(word)) }

test "operations that differ by whole cells are duplicates" {
  listed = operations_of("x,y,z -x,-y,z+1/2 x+1,y,z -x,-y,z-1/2 x,y-2,z -x,-y,z")
  expect find_duplicates(centering_of([]), listed) == [[0, 2, 4], [1, 3]]
}

test "operations that differ by a centering vector are duplicates in that lattice only" {
  listed = operations_of("-x,y,-z x,y,z -x+1/2,y+1/2,-z")
  expect find_duplicates(centering_of(["1/2,1/2,0"]), listed) == [[0, 2]]
  expect find_duplicates(centering_of(["1/2,0,1/2"]), listed).is_empty()
  expect find_duplicates(centering_of([]), listed).is_empty()
}
