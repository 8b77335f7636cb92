import ./notation { parse_operation, parse_vector }

test "comments and blank lines are passed over, and still counted" {
  lines = ["# C2", "x,y,z  # the identity", " \t", "  centering 1/2, 1/2, 0", "-x,y,-z"]
  text = each("", "\u{feff}") + lines.join(each("\n", "\r\n", "\r"))
  expect parse(text) == Listing {
    entries: [
      Entry { line_number: 2, operation: parse_operation("x,y,z") },
      Entry { line_number: 5, operation: parse_operation("-x,y,-z") },
    ],
    centering_lines: [CenteringLine { line_number: 4, vector: parse_vector("1/2,1/2,0") }],
  }
}

test "every bad line is kept" {
  expect parse("x,y\nx,y,z\ncentering\ncentering x,0,0").bad_lines == [
    BadLine { line_number: 1, mistake: :not_three },
    BadLine { line_number: 3, mistake: :not_three },
    BadLine { line_number: 4, mistake: :not_a_vector },
  ]
}

test "bytes that aren't UTF-8 only matter outside comments" {
  angstrom: [u8] = [0xc5]
  expect parse(concat(["x,y,z # 5.4 ", angstrom])).bad_lines.is_empty()
  expect parse(concat(["x,y,z", angstrom])).bad_lines.size == 1
}

// `means` is the operation or the vector that the line has, or else is empty.
table Sample    | text: Str                   | means: Str  | mistake: Mistake? {
  empty         | ""                          | ""          | none
  spaces        | " \t"                       | ""          | none
  comment       | "# x,y,z"                   | ""          | none
  operation     | "-x,y,-z"                   | "-x,y,-z"   | none
  commented     | " y,x,z # centering # 1,2"  | "y,x,z"     | none
  vector        | "centering 1/2,1/2,0"       | "1/2,1/2,0" | none
  indented      | "\tcentering 0,0,1/3 # x,y" | "0,0,1/3"   | none
  one_character | "x"                         | ""          | :not_three
  cut_short     | "x,y # ,z"                  | ""          | :not_three
  other_comment | "; x,y,z"                   | ""          | :bad_term
  misspelled    | "centring 0,0,1/2"          | ""          | :bad_term
  decimal       | "centering 0.5,0,0"         | "1/2,0,0"   | none
  bad_vector    | "centering 0.3,0,0"         | ""          | :not_twelfths
}

table Ending | text: Str {
  lf         | "\n"
  cr_lf      | "\r\n"
  cr         | "\r"
}

test "each line is read under its own number, however the lines end" (
  lines: List<(Sample, Ending)>,
  last: Sample,
  has_byte_order_mark: Bool,
) {
  var text = if has_byte_order_mark { "\u{feff}" } else { "" }
  for (sample, ending) in lines {
    // An empty line between a CR and an LF can't be written, since those two make one ending.
    text += if text.ends_with("\r") and sample == :empty and ending == :lf {
      " "
    } else {
      sample.text
    }

    text += ending.text
  }

  var expected = Listing {}
  for index, sample in lines.map(line => line.0) + [last] {
    line_number = index + 1
    if sample.mistake is some(mistake) {
      expected.bad_lines.push(BadLine { line_number, mistake })
    } else if sample.means.has('x') {
      expected.entries.push(Entry { line_number, operation: parse_operation(sample.means) })
    } else if not sample.means.is_empty() {
      expected.centering_lines.push(CenteringLine {
        line_number,
        vector: parse_vector(sample.means),
      })
    }
  }

  expect parse(text + last.text) == expected
}
