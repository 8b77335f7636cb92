fn tidied(text: Str) -> Text { operation_text(parse_operation(text)) }

test "each component is a row of the matrix" {
  expect parse_operation("-y,x-y,z+1/3") == Operation {
    matrix: Matrix {
      x: Vector { x: 0, y: -1, z: 0 },
      y: Vector { x: 1, y: -1, z: 0 },
      z: Vector { x: 0, y: 0, z: 1 },
    },
    translation: Translation { x: 0, y: 0, z: 4 },
  }
}

test "other spellings are accepted, and translations are reduced" {
  expect tidied(" 1/2 + X ,\t+Y - 1 / 4, -1+Z ") == "x+1/2,y+3/4,z"
  expect tidied("y-x+30/24,-x+0,z-25/12") == "-x+y+1/4,-x,z+11/12"
  expect tidied("1x-2y+0z,-y,z+768614336404564650") == "x-2y,-y,z"
  expect tidied("x+1000000y,y,z") == "x+1000000y,y,z"
  expect parse_vector("-1/3, 4/3, 1") == Translation { x: 8, y: 4, z: 0 }
}

test "what can't be read exactly is refused" {
  expect tidied(each("", "x,y", "x,y,z,", "x y z")) fails :not_three
  expect tidied(
    "{each("", "x+", "x y", "x--y", "xy", "2 x", "1/2x", "x/2", "x+1/", "a", "é")},y,z"
  ) fails :bad_term
  expect tidied(each("x+0.5,y,z", "x,y,.25+z")) fails :decimal
  expect tidied(each("x+1/8,y,z", "x,y+1/5,z", "x,y,z+1/0", "x,y,z+0/0")) fails :not_twelfths
  expect tidied(each("x-x,y,z", "1/2+x+1/2,y,z")) fails :repeated_term
  expect tidied(
    "x{each("+1000001y", "+768614336404564651", "-99999999999999999999y")},y,z"
  ) fails :too_large
  expect tidied(each("x,y,0", "x,x,z", "2x,y,z")) fails :not_invertible
  expect parse_vector("1/2,y,0") fails :not_a_vector
}

type Coefficient = Int where -1000 <= it <= 1000

test "a written operation reads back the same" (
  a: Coefficient,
  b: Coefficient,
  is_flipped: Bool,
  translation: Translation,
) {
  x = Vector { x: a * b + 1, y: a, z: 0 }
  y = Vector { x: b, y: 1, z: 0 }
  z = Vector { x: a, y: b, z: if is_flipped { -1 } else { 1 } }
  if Symmetry.of(Operation { matrix: Matrix { x, y, z }, translation }) is some(operation) {
    expect parse_operation(operation_text(operation)) == operation
  } else {
    expect a * b == operations.max_coefficient
  }
}

test "a written vector reads back the same" {
  vector = Translation { x: each(0..12), y: 0, z: 5 }
  expect parse_vector(vector_text(vector)) == vector
}

test "damaged text is refused, or is read as a symmetry" (position: u8, character: Char) {
  var text = "-2y+x+11/12, -y ,1/3-Z"
  text.insert(Int(position) % (text.size + 1), "{character}")
  operation = parse_operation(text) catch _ { return }
  expect parse_operation(operation_text(operation)) == operation
}

// A plain reading of one component, as its multiples of x, y and z and its twelfths. It cuts the
// text at the signs, where the program scans it.
fn plain_reading(text: Str) -> [Int; 4]? {
  terms = text.trim()
    .lower_ascii()
    .replace("-", "+-")
    .trim_prefix("+")
    .split('+')
    .map(term => copy term.trim())
  var amounts = [0; 4], slots = Set<Int>()
  for term in terms {
    (slot, amount) = try plain_term(term.trim_prefix("-").trim())
    if slots.has(slot) { return none }
    slots.add(slot)
    amounts[slot] = if term.starts_with("-") { -amount } else { amount }
  }

  amounts
}

fn plain_term(term: Str) -> (Int, Int)? {
  for slot, letter in ["x", "y", "z"] {
    if term.strip_suffix(letter) is some(number) {
      return (slot, if number.is_empty() { 1 } else { try number.parse_digits(10) })
    }
  }

  (above, below) = term.cut('/')
  twelfths = try (try above.trim().parse_digits(10)).checked_mul(12)
  denominator = try (below else "1").trim().parse_digits(10)
  if denominator > 0 and twelfths % denominator == 0 { (3, twelfths / denominator) } else { none }
}

fn expect_plain_reading(text: Str) {
  Component { row, twelfths } = parse_component(text) catch _ {
    expect (text, plain_reading(text)) == (text, none)
    return
  }

  expect (text, plain_reading(text)) == (text, [row.x, row.y, row.z, twelfths])
}

fn expect_plain_readings(start: Str, more: Int) {
  expect_plain_reading(start)
  if more == 0 { return }
  for character in "xY+-/.018 ".chars { expect_plain_readings("{start}{character}", more - 1) }
}

test "every short component is read exactly, or is refused" {
  set_time_limit(120s)
  expect_plain_readings("", 5)
}

table Sign | text: Str {
  plus     | "+"
  minus    | "-"
  spaced   | " - "
  absent   | ""
}

type Piece = axis(Axis) | multiple(u32, Axis) | whole(u64) | fraction(u8, u8) | stray(Char)

test "longer components are read exactly, or are refused" (terms: List<(Sign, Piece)>) {
  var text = ""
  for (sign, piece) in terms {
    text += sign.text
    text += match piece {
      :axis(axis) => "{axis.capital}"
      :multiple(number, axis) => "{number}{axis.letter}"
      :whole(number) => "{number}"
      :fraction(above, below) => "{above}/{below}"
      :stray(character) => "{character}"
    }

    expect_plain_reading(text)
  }
}
