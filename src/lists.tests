import ./notation { parse_operation, parse_vector }

test "comments and blank lines are passed over, and still counted" {
  lines = ["# C2", "x,y,z  # the identity", " \t", "  centering 1/2, 1/2, 0", "-x,y,-z"]
  text = each("", "\u{feff}") + lines.join(each("\n", "\r\n", "\r"))
  expect parse(text) == Listing {
    entries: [
      Entry { line_number: 2, operation: parse_operation("x,y,z") },
      Entry { line_number: 5, operation: parse_operation("-x,y,-z") },
    ],
    centering_vectors: [parse_vector("1/2,1/2,0")],
  }
}

test "every bad line is kept" {
  expect parse("x,y\nx,y,z\ncentering\ncentering x,0,0").bad_lines == [
    BadLine { line_number: 1, mistake: :not_three },
    BadLine { line_number: 3, mistake: :not_three },
    BadLine { line_number: 4, mistake: :not_a_vector },
  ]
}

test "bytes that aren't UTF-8 only matter outside comments" {
  angstrom: [u8] = [0xc5]
  expect parse(concat(["x,y,z # 5.4 ", angstrom])).bad_lines.is_empty()
  expect parse(concat(["x,y,z", angstrom])).bad_lines.size == 1
}
