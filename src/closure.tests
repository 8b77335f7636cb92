import ./helpers { centering_of, operations_of }
import ./notation { operation_text, parse_operation }

test "operations that differ by whole cells are duplicates" {
  listed = operations_of("x,y,z -x,-y,z+1/2 x+1,y,z -x,-y,z-1/2 x,y-2,z -x,-y,z")
  expect find_duplicates(centering_of([]), listed) == [[0, 2, 4], [1, 3]]
}

test "operations that differ by a centering vector are duplicates in that lattice only" {
  listed = operations_of("-x,y,-z x,y,z -x+1/2,y+1/2,-z")
  expect find_duplicates(centering_of(["1/2,1/2,0"]), listed) == [[0, 2]]
  expect find_duplicates(centering_of(["1/2,0,1/2"]), listed).is_empty()
  expect find_duplicates(centering_of([]), listed).is_empty()
}

fn missing_from(text: Str, vectors: [Str] = []) -> Text {
  products = find_missing(centering_of(vectors), operations_of(text))
  products.map(product => operation_text(product.operation)).join(" ")
}

test "each operation that's left out of P2_12_12_1 is named once" {
  group = ["x,y,z", "-x+1/2,-y,z+1/2", "-x,y+1/2,-z+1/2", "x+1/2,-y+1/2,-z"]
  expect missing_from(group.join(" ")) == ""

  left_out = group[each(0..4)]
  expect missing_from(group.filter(text => text != left_out).join(" ")) == left_out
}

test "a product that's there up to centering isn't missing" {
  glide = "x,y,z x+1/4,-y+1/4,z+1/4"
  expect missing_from(glide) == "x+1/2,y,z+1/2"
  expect missing_from(glide, ["0,1/2,1/2", "1/2,0,1/2", "1/2,1/2,0"]) == ""
}

test "both orders of a pair are multiplied" {
  expect find_missing(centering_of([]), operations_of("x,y,z y,x,z -x,y,z")) == [
    Product { operation: parse_operation("y,-x,z"), second: 1, first: 2 },
    Product { operation: parse_operation("-y,x,z"), second: 2, first: 1 },
  ]
}
