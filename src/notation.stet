// Reads and writes operations such as `-y,x-y,z+1/3`, and vectors such as `1/2,1/2,0`.
import scan { Scanner }
import ./operations { Matrix, Operation, SmallMatrix, Symmetry, determinant }
import ./translations { Translation, Twelfths, Vector, twelfths_per_cell }

pub table Mistake | message: Str {
  not_three       | "expected three components with commas between them, as in -y,x-y,z+1/3"
  bad_term        | "expected x, y, z or a fraction, joined by + or -, as in x-y+1/3"
  not_twelfths    | "a translation has to be a whole number of twelfths"
  repeated_term   | "a component can have x, y, z and a translation only once each"
  too_large       | "a number is too large"
  not_invertible  | "this isn't a symmetry operation, since its determinant isn't 1 or -1"
  not_a_vector    | "a centering vector can't have x, y or z in it"
}

table Axis | letter: Str | capital: Str {
  x        | "x"         | "X"
  y        | "y"         | "Y"
  z        | "z"         | "Z"
}

// A multiple of a coordinate or, if it has no axis, a translation in twelfths.
data Term { axis: Axis?, amount: Int }

// One row of an operation, whose translation isn't reduced yet.
data Component { row: Vector, twelfths: Int }

const digits = ascii_set("0123456789")
const digits_and_point = ascii_set("0123456789.")

pub fn parse_operation(text: Str) -> Symmetry {
  (x, y, z) = parse_components(text)
  operation = Operation {
    matrix: Matrix { x: x.row, y: y.row, z: z.row },
    translation: Vector { x: x.twelfths, y: y.twelfths, z: z.twelfths }.reduced(),
  }

  small = SmallMatrix.of(operation.matrix) else fail Mistake.too_large
  if determinant(small) is not 1 | -1 { fail Mistake.not_invertible }
  operation
}

pub fn parse_vector(text: Str) -> Translation {
  (x, y, z) = parse_components(text)
  if [x, y, z].any(component => component.row != Vector { x: 0, y: 0, z: 0 }) {
    fail Mistake.not_a_vector
  }

  Vector { x: x.twelfths, y: y.twelfths, z: z.twelfths }.reduced()
}

fn parse_components(text: Str) -> (Component, Component, Component) {
  [x, y, z] = text.split(',').list() else fail Mistake.not_three
  (parse_component(x), parse_component(y), parse_component(z))
}

fn parse_component(text: Str) -> Component {
  var scanner = scan.new(text), amounts = Map<Axis?, Int>()
  while amounts.is_empty() or scanner.skip_to_token() is not none {
    is_negative = scanner.eat_token("-")
    has_sign = is_negative or scanner.eat_token("+")
    if not has_sign and not amounts.is_empty() { fail Mistake.bad_term }

    // Adding up `x-x` would hide what's nearly always a slip for `x-y`.
    term = parse_term(edit scanner)
    if amounts.has(term.axis) { fail Mistake.repeated_term }
    amounts[term.axis] = if is_negative { -term.amount } else { term.amount }
  }

  Component {
    row: Vector { x: amounts.get(:x) else 0, y: amounts.get(:y) else 0, z: amounts.get(:z) else 0 },
    twelfths: amounts.get(none) else 0,
  }
}

fn parse_term(edit scanner: Scanner) -> Term {
  claim if succeeds { result.amount >= 0 }

  word = scanner.eat_word(digits)
  if scanner.eat(".") {
    return Term { axis: none, amount: parse_decimal(word, edit scanner) }
  }

  number = parse_number(word)
  if eat_axis(edit scanner) is some(axis) { return Term { axis, amount: number else 1 } }

  numerator = number else fail Mistake.bad_term
  denominator = if scanner.eat_token("/") {
    below = scanner.eat_word(digits)
    if scanner.eat(".") { fail Mistake.bad_term }
    parse_number(below) else fail Mistake.bad_term
  } else {
    1
  }

  Term { axis: none, amount: twelfths_in(numerator, denominator) }
}

fn eat_axis(edit scanner: Scanner) -> Axis? {
  for axis in Axis.all {
    if scanner.eat(axis.letter) or scanner.eat(axis.capital) { return axis }
  }

  none
}

// Reads the rest of a decimal, whose whole part and point have been read, and returns its twelfths.
fn parse_decimal(whole: Str, edit scanner: Scanner) -> Int {
  claim if succeeds { result >= 0 }

  // The form is judged before the value, so `0.3x` is told of its point and not of twelfths.
  places = scanner.eat_while(digits)
  if (whole.is_empty() and places.is_empty())
      or eat_axis(edit scanner) is not none
      or scanner.eat_token("/")
      or not scanner.eat_word(digits_and_point).is_empty() {
    fail Mistake.bad_term
  }

  cells = parse_number(whole) else 0
  (part, denominator) =
    fraction_after_point(places.trim_end_chars("0")) else fail Mistake.not_twelfths
  numerator = i128(cells) * denominator + part
  twelfths_in(Int.of(numerator) else fail Mistake.too_large, denominator)
}

// No other twelfths can be written exactly. Reading 0.33333 as 1/3 would be rounding it.
table fraction_after_point(places: Str) -> (Int, Int)? {
  ""   => (0, 1)
  "25" => (1, 4)
  "5"  => (1, 2)
  "75" => (3, 4)
  else => none
}

fn twelfths_in(numerator: Int, denominator: Int) -> Int {
  require numerator >= 0, denominator >= 0
  claim if succeeds { result >= 0 }

  scaled = numerator.checked_mul(twelfths_per_cell) else fail Mistake.too_large
  if denominator == 0 or scaled % denominator != 0 { fail Mistake.not_twelfths }
  scaled / denominator
}

// Returns none if there are no digits.
fn parse_number(word: Str) -> Int? {
  claim if succeeds and result is some(number) { number >= 0 }

  if word.is_empty() { return none }
  word.parse_digits(10) else fail Mistake.too_large
}

pub fn operation_text(operation: Operation) -> Text {
  Operation { matrix, translation } = operation
  [
    component_text(matrix.x, translation.x),
    component_text(matrix.y, translation.y),
    component_text(matrix.z, translation.z),
  ].join(",")
}

pub fn vector_text(vector: Translation) -> Text {
  "{fraction_text(vector.x)},{fraction_text(vector.y)},{fraction_text(vector.z)}"
}

fn component_text(row: Vector, twelfths: Twelfths) -> Text {
  var text = term_text(row.x, :x) + term_text(row.y, :y) + term_text(row.z, :z)
  if twelfths != 0 or text.is_empty() { text += "+{fraction_text(twelfths)}" }
  text.trim_prefix("+")
}

fn term_text(coefficient: Int, axis: Axis) -> Text {
  match coefficient {
    0 => ""
    1 => "+{axis.letter}"
    -1 => "-{axis.letter}"
    else => if coefficient > 0 {
      "+{coefficient}{axis.letter}"
    } else {
      "{coefficient}{axis.letter}"
    }
  }
}

table fraction_text(twelfths: Twelfths) -> Str {
  0  => "0"
  1  => "1/12"
  2  => "1/6"
  3  => "1/4"
  4  => "1/3"
  5  => "5/12"
  6  => "1/2"
  7  => "7/12"
  8  => "2/3"
  9  => "3/4"
  10 => "5/6"
  11 => "11/12"
}
