fn tidied(text: Str) -> Text { operation_text(parse_operation(text)) }

test "each component is a row of the matrix" {
  expect parse_operation("-y,x-y,z+1/3") == Operation {
    matrix: Matrix {
      x: Vector { x: 0, y: -1, z: 0 },
      y: Vector { x: 1, y: -1, z: 0 },
      z: Vector { x: 0, y: 0, z: 1 },
    },
    translation: Translation { x: 0, y: 0, z: 4 },
  }
}

test "spaces, capitals and any order of terms are accepted, and translations are reduced" {
  expect tidied(" 1/2 + X ,\t+Y - 1 / 4, -1+Z ") == "x+1/2,y+3/4,z"
  expect tidied("y-x+30/24,-x+0,z-25/12") == "-x+y+1/4,-x,z+11/12"
  expect tidied("1x-2y+0z,-y,z+768614336404564650") == "x-2y,-y,z"
  expect tidied("x+1000000y,y,z") == "x+1000000y,y,z"
  expect parse_vector("-1/3, 4/3, 1") == Translation { x: 8, y: 4, z: 0 }
}

test "what can't be read exactly is refused" {
  expect tidied(each("", "x,y", "x,y,z,", "x y z")) fails :not_three
  expect tidied(
    "{each("", "x+", "x y", "x--y", "xy", "2 x", "1/2x", "x/2", "x+1/", "a", "é")},y,z"
  ) fails :bad_term
  expect tidied(each("x+1/8,y,z", "x,y+1/5,z", "x,y,z+1/0", "x,y,z+0/0")) fails :not_twelfths
  expect tidied(each("x-x,y,z", "1/2+x+1/2,y,z")) fails :repeated_term
  expect tidied(
    "x{each("+1000001y", "+768614336404564651", "-99999999999999999999y")},y,z"
  ) fails :too_large
  expect tidied(each("x,y,0", "x,x,z", "2x,y,z")) fails :not_invertible
  expect parse_vector("1/2,y,0") fails :not_a_vector
}

test "a translation may be a decimal" {
  expect tidied("-X, 0.5+Y, 0.5-Z") == "-x,y+1/2,-z+1/2"
  expect tidied("x+0.5,y,z") == "x+1/2,y,z"
  expect tidied("x,y,.25+z") == "x,y,z+1/4"
  expect tidied("x - 0.75 ,y+1.,-10.250+z") == "x+1/4,y,z+3/4"
  expect tidied("x+{"0".repeat(99)}.75{"0".repeat(99)},y-.0,z+1/3") == "x+3/4,y,z+1/3"
  expect parse_vector("0.5, -.25, 1/3") == Translation { x: 6, y: 9, z: 4 }
  expect tidied(each("0.5+x+1/4,y,z", "1/4+x+.5,y,z", "0.+x+0.,y,z")) fails :repeated_term
}

test "a decimal is never rounded" {
  rounded = each("0.33333", "0.66667", ".1667", "0.08333", "0.{"3".repeat(99)}")
  expect tidied("x,y,z+{rounded}") fails :not_twelfths
}

test "a decimal that isn't whole twelfths is refused, however near it comes" {
  inexact = each("0.125", "0.05", "0.025", "0.5{"0".repeat(99)}1", "0.4{"9".repeat(99)}")
  expect parse_vector("0,0,{inexact}") fails :not_twelfths
}

// Returns the operation, or else the message that refuses it.
fn outcome(text: Str) -> Text {
  tidied(text) catch mistake { copy mistake.message }
}

test "a decimal is read or refused as its fraction is, even where that's too large" {
  (places, part, denominator) = each(("", 0, 1), ("25", 1, 4), ("5", 1, 2), ("750", 3, 4))
  largest = Int.max_value() / 12 / denominator
  whole = each(0, 7, largest - 1, largest, largest + 1, Int.max_value())
  (before, after) = each(("x+", ""), ("-", "+x"), ("1/3+x+", ""), ("x+", " y"), ("x+", ";"))
  expect outcome("{before}{whole}.{places}{after},y,z")
    == outcome("{before}{i128(whole) * denominator + part}/{denominator}{after},y,z")
}

test "a point that isn't part of a translation's decimal is a bad term, whatever the number's value" {
  n = each("0", "1", "5", "8", "99999999999999999999")
  term = each(
    "{n}.0x",
    "0.{n}Y",
    "{n}.z",
    "{n}.0/2",
    "0.{n} / 2",
    "1/{n}.0",
    "1/{n}.",
    "1/.{n}",
    "0.{n}.0",
    "{n}..",
    "0. {n}",
    "0.{n} 5",
    "0.{n} .5",
    "0 .{n}",
    "y.{n}",
    ".",
    ".y",
  )
  expect tidied("x+{term},y,z") fails :bad_term
  expect parse_vector("0,0,{term}") fails :bad_term
}

type Coefficient = Int where -1000 <= it <= 1000

test "a written operation reads back the same" (
  a: Coefficient,
  b: Coefficient,
  is_flipped: Bool,
  translation: Translation,
) {
  x = Vector { x: a * b + 1, y: a, z: 0 }
  y = Vector { x: b, y: 1, z: 0 }
  z = Vector { x: a, y: b, z: if is_flipped { -1 } else { 1 } }
  if Symmetry.of(Operation { matrix: Matrix { x, y, z }, translation }) is some(operation) {
    expect parse_operation(operation_text(operation)) == operation
  } else {
    expect a * b == operations.max_coefficient
  }
}

test "a written vector reads back the same" {
  vector = Translation { x: each(0..12), y: 0, z: 5 }
  expect parse_vector(vector_text(vector)) == vector
}

test "damaged text is refused, or is read as a symmetry" (position: u8, character: Char) {
  var text = "-2y+x+11/12, -y ,1/3-Z"
  text.insert(Int(position) % (text.size + 1), "{character}")
  operation = parse_operation(text) catch _ { return }
  expect parse_operation(operation_text(operation)) == operation
}

// A plain reading of one component, as its multiples of x, y and z and its twelfths. It cuts the
// text at the signs, where the program scans it.
fn plain_reading(text: Str) -> [Int; 4]? {
  terms = text.trim()
    .lower_ascii()
    .replace("-", "+-")
    .trim_prefix("+")
    .split('+')
    .map(term => copy term.trim())
  var amounts = [0; 4], slots = Set<Int>()
  for term in terms {
    (slot, amount) = try plain_term(term.trim_prefix("-").trim())
    if slots.has(slot) { return none }
    slots.add(slot)
    amounts[slot] = if term.starts_with("-") { -amount } else { amount }
  }

  amounts
}

fn plain_term(term: Str) -> (Int, Int)? {
  for slot, letter in ["x", "y", "z"] {
    if term.strip_suffix(letter) is some(number) {
      return (slot, if number.is_empty() { 1 } else { try number.parse_digits(10) })
    }
  }

  if term.cut('.') is (whole, some(places)) { return (3, try plain_decimal(whole, places)) }

  (above, below) = term.cut('/')
  twelfths = try (try above.trim().parse_digits(10)).checked_mul(12)
  denominator = try (below else "1").trim().parse_digits(10)
  if denominator > 0 and twelfths % denominator == 0 { (3, twelfths / denominator) } else { none }
}

// Multiplies by twelve as on paper, where the program looks the places up.
fn plain_decimal(whole: Str, places: Str) -> Int? {
  if whole.is_empty() and places.is_empty() { return none }
  var carry = 0, denominator = 1
  for digit in reverse places.bytes {
    product = 12 * (try digit.to_digit(10)) + carry
    if product % 10 != 0 { return none }
    carry = product / 10
    denominator = 12 / carry.gcd(12)
  }

  // It's too large if its fraction is.
  twelfths = i128(try "0{whole}".parse_digits(10)) * 12 + carry
  if twelfths * denominator > Int.max_value() { none } else { Int(twelfths) }
}

fn expect_plain_reading(text: Str) {
  Component { row, twelfths } = parse_component(text) catch _ {
    expect (text, plain_reading(text)) == (text, none)
    return
  }

  expect (text, plain_reading(text)) == (text, [row.x, row.y, row.z, twelfths])
}

fn expect_plain_readings(start: Str, more: Int) {
  expect_plain_reading(start)
  if more == 0 { return }
  for character in "xY+-/.0158 ".chars { expect_plain_readings("{start}{character}", more - 1) }
}

test "every short component is read exactly, or is refused" {
  set_time_limit(120s)
  expect_plain_readings("", 5)
}

test "every decimal of up to four places is read exactly, or is refused" {
  for places in 0..10_000 { expect_plain_reading("-1.{places.zero_pad(4)}") }
}

table Sign | text: Str {
  plus     | "+"
  minus    | "-"
  spaced   | " - "
  absent   | ""
}

type Piece =
  | axis(Axis)
  | multiple(u32, Axis)
  | whole(u64)
  | fraction(u8, u8)
  | decimal(whole: u64, places: u32)
  | quarters(whole: u64, count: u8, zeros: u8)
  | stray(Char)

test "generated components are read exactly, or are refused" (terms: List<(Sign, Piece)>) {
  var text = ""
  for (sign, piece) in terms {
    text += sign.text
    text += match piece {
      :axis(axis) => "{axis.capital}"
      :multiple(number, axis) => "{number}{axis.letter}"
      :whole(number) => "{number}"
      :fraction(above, below) => "{above}/{below}"
      :decimal(whole, places) => "{whole}.{places}"
      :quarters(whole, count, zeros) => "{whole}.{count % 4 * 25}{"0".repeat(zeros)}"
      :stray(character) => "{character}"
    }

    expect_plain_reading(text)
  }
}
