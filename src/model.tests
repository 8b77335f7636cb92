// Compares whole reports with a slow model that's written from SPEC.md and NOTES.md, and shares no
// code with the program.
import ./helpers { subsets_of }
import ./report { Report }

// An augmented matrix: each row is three coefficients and a translation in twelfths.
type Rows = [[Int; 4]; 3]

type Twelfths = [Int; 3]

table Rotation | rows: Rows {
  same         | [[1, 0, 0, 0], [0, 1, 0, 0], [0, 0, 1, 0]]
  inversion    | [[-1, 0, 0, 0], [0, -1, 0, 0], [0, 0, -1, 0]]
  twofold      | [[-1, 0, 0, 0], [0, -1, 0, 0], [0, 0, 1, 0]]
  fourfold     | [[0, -1, 0, 0], [1, 0, 0, 0], [0, 0, 1, 0]]
  threefold    | [[0, -1, 0, 0], [1, -1, 0, 0], [0, 0, 1, 0]]
  diagonal     | [[0, 0, 1, 0], [1, 0, 0, 0], [0, 1, 0, 0]]
  shear        | [[1, 1, 0, 0], [0, 1, 0, 0], [0, 0, 1, 0]]
}

table Shift   | twelfths: Twelfths {
  still       | [0, 0, 0]
  whole_cells | [12, -24, 0]
  face        | [6, -6, 0]
  body        | [6, 6, 18]
  thirds      | [-4, 4, 4]
  uneven      | [1, 3, -7]
}

table Lattice  | vectors: List<Twelfths> {
  primitive    | [[0, 0, 0]]
  one_face     | [[0, 0, 0], [6, 6, 0]]
  body         | [[0, 0, 0], [6, 6, 6]]
  rhombohedral | [[0, 0, 0], [8, 4, 4], [4, 8, 8]]
  all_faces    | [[0, 0, 0], [0, 6, 6], [6, 0, 6], [6, 6, 0]]
}

fn shifted(rows: Rows, twelfths: Twelfths) -> Rows {
  var moved = rows
  for i in 0..3 { moved[i][3] += twelfths[i] }
  moved
}

fn times(a: Rows, b: Rows) -> Rows {
  var product: Rows = [[0; 4]; 3]
  for i in 0..3 {
    product[i][3] = a[i][3]
    for j in 0..4 {
      for k in 0..3 { product[i][j] += a[i][k] * b[k][j] }
    }
  }

  product
}

fn is_among(vectors: [Twelfths], vector: Twelfths) -> Bool {
  vectors.any(other => [0, 1, 2].all(i => (vector[i] - other[i]) % 12 == 0))
}

// `vectors` are the listed centering vectors, which needn't include 0,0,0.
fn is_centering(vectors: [Twelfths], vector: Twelfths) -> Bool {
  is_among(vectors, vector) or is_among([[0, 0, 0]], vector)
}

fn is_alike(vectors: [Twelfths], a: Rows, b: Rows) -> Bool {
  [0, 1, 2].all(i => a[i][..3] == b[i][..3])
    and is_centering(vectors, [a[0][3] - b[0][3], a[1][3] - b[1][3], a[2][3] - b[2][3]])
}

fn signed(n: Int) -> Text {
  if n < 0 { "{n}" } else { "+{n}" }
}

// With `prefers_decimals`, it's written as a decimal if one is exactly equal to it.
fn typed_translation(twelfths: Int, prefers_decimals: Bool) -> Text {
  if prefers_decimals and twelfths * 100 % 12 == 0 {
    (F64(twelfths) / 12.0).to_fixed(5)
  } else {
    "{twelfths}/12"
  }
}

fn typed_lines(vectors: [Twelfths], listed: [Rows], prefers_decimals: Bool) -> List<Text> {
  var lines = List<Text>()
  for rows in listed {
    components = rows.map(row => {
      translation = typed_translation(row[3], prefers_decimals)
      "{translation}{signed(row[2])}z{signed(row[1])}y{signed(row[0])}x"
    })

    lines.push(components.join(", "))
  }

  for vector in vectors {
    lines.push("centering " + vector.map(n => typed_translation(n, prefers_decimals)).join(", "))
  }

  lines
}

fn fraction(twelfths: Int) -> Text {
  reduced = twelfths.floor_mod(12)
  if reduced == 0 { "0" } else { "{reduced / reduced.gcd(12)}/{12 / reduced.gcd(12)}" }
}

fn spelled_vector(vector: Twelfths) -> Text { vector.map(n => fraction(n)).join(",") }

fn spelled_row(row: [Int; 4]) -> Text {
  var text = ""
  for i, letter in ["x", "y", "z"] {
    if row[i] != 0 {
      text += "{signed(row[i])}{letter}"
        .replace("+1{letter}", "+{letter}")
        .replace("-1{letter}", "-{letter}")
    }
  }

  if row[3] % 12 != 0 { text += "+{fraction(row[3])}" }
  text.trim_prefix("+")
}

fn spelled(rows: Rows) -> Text { rows.map(row => spelled_row(row)).join(",") }

fn missing_sums(vectors: [Twelfths]) -> List<Text> {
  var lines = List<Text>()
  for a in vectors {
    for b in vectors {
      sum: Twelfths = [a[0] + b[0], a[1] + b[1], a[2] + b[2]]
      if is_centering(vectors, sum) { continue }
      lines.push_unique(
        "missing: centering {spelled_vector(sum)}  # a sum of listed centering vectors"
      )
    }
  }

  lines
}

// Names each operation whose product with a centering vector is absent, and the first such vector.
fn turned_vectors(vectors: [Twelfths], listed: [Rows]) -> List<Text> {
  var lines = List<Text>()
  for at, rows in listed {
    for vector in vectors {
      product = times(rows, shifted(Rotation.same.rows, vector))
      if listed.any(other => is_alike(vectors, other, product)) { continue }
      turned: Twelfths = [
        product[0][3] - rows[0][3],
        product[1][3] - rows[1][3],
        product[2][3] - rows[2][3],
      ]
      lines.push(
        "line {at + 1}: turns the centering vector {spelled_vector(vector)}"
          + " into {spelled_vector(turned)}, which isn't one"
      )
      break
    }
  }

  lines
}

// A matrix that comes back to x,y,z does so within six repeats, and its translation within twelve
// of those. One that has grown large by then is on its way to overflowing instead.
fn ever_gives_identity(rows: Rows) -> Bool {
  var power = rows
  for _ in 0..72 {
    if is_alike([], power, Rotation.same.rows) { return true }
    if power.any(row => row[..3].any(n => n.abs() > 10_000)) { return false }
    power = times(rows, power)
  }

  false
}

fn endless_lines(listed: [Rows]) -> List<Text> {
  var lines = List<Text>()
  for at, rows in listed {
    if not ever_gives_identity(rows) {
      lines.push("line {at + 1}: can't be in any group, since repeating it never gives x,y,z")
    }
  }

  for i, a in listed {
    for j, b in listed {
      if lines.is_empty() and i < j and not ever_gives_identity(times(b, a)) {
        lines.push(
          "lines {i + 1} and {j + 1}: can't be in one group,"
            + " since repeating their product never gives x,y,z"
        )
      }
    }
  }

  lines
}

fn duplicates_and_missing(vectors: [Twelfths], listed: [Rows]) -> List<Text> {
  var lines = List<Text>()
  positions = List.filled_by(listed.size, at => at)
  for at, rows in listed {
    group = positions.filter(other => is_alike(vectors, listed[other], rows))
    if group.size > 1 and group[0] == at {
      members = group.map(member => "line {member + 1} ({spelled(listed[member])})")
      lines.push("duplicates: {members.join(" = ")}")
    }
  }

  var known = copy listed
  for i, second in listed {
    for j, first in listed {
      product = times(second, first)
      if known.any(rows => is_alike(vectors, rows, product)) { continue }
      known.push(product)
      lines.push("missing: {spelled(product)}  # line {j + 1}, then line {i + 1}")
    }
  }

  lines
}

// Writes out every operation with every centering vector, and multiplies all of those.
fn is_closed_with_identity(vectors: [Twelfths], listed: [Rows]) -> Bool {
  all = listed + listed.flat_map(rows => vectors.map(vector => shifted(rows, vector)))
  all.any(rows => is_alike([], rows, Rotation.same.rows))
    and all.all(a => all.all(b => all.any(rows => is_alike([], rows, times(a, b)))))
}

fn has_duplicates(vectors: [Twelfths], listed: [Rows]) -> Bool {
  listed.any(a => listed.count(b => is_alike(vectors, a, b)) > 1)
}

fn without_repeats(vectors: [Twelfths]) -> List<Twelfths> { Set.of(vectors).keys() }

fn is_group(vectors: [Twelfths], listed: [Rows]) -> Bool {
  not has_duplicates(vectors, listed)
    and missing_sums(vectors).is_empty()
    and is_closed_with_identity(vectors, listed)
}

const standard_vectors: List<Twelfths> = [[0, 6, 6], [6, 0, 6], [6, 6, 0], [6, 6, 6]]

// Returns those of the vectors and products named as missing that would make the list a group, or
// if products are named and none would, the standard vectors that would. `form` chooses how to
// write a product.
fn completions(vectors: [Twelfths], listed: [Rows], form: fn(Rows) -> Rows) -> List<Text> {
  // No added line can get rid of duplicates. Stopping here keeps long generated lists quick.
  if has_duplicates(vectors, listed) { return [] }

  var found = List<Text>()
  if not missing_sums(vectors).is_empty() {
    for a in vectors {
      for b in vectors {
        sum: Twelfths = [a[0] + b[0], a[1] + b[1], a[2] + b[2]]
        if not is_centering(vectors, sum) and is_group(vectors + [sum], listed) {
          found.push_unique("centering {spelled_vector(sum)}")
        }
      }
    }

    return found
  }

  var known = copy listed
  for second in listed {
    for first in listed {
      product = times(second, first)
      if known.any(rows => is_alike(vectors, rows, product)) { continue }
      known.push(product)
      if is_group(vectors, listed + [product]) and endless_lines(listed).is_empty() {
        found.push(spelled(form(product)))
      }
    }
  }

  if found.is_empty() and known.size > listed.size and endless_lines(listed).is_empty() {
    for vector in standard_vectors {
      if is_group(vectors + [vector], listed) { found.push("centering {spelled_vector(vector)}") }
    }
  }

  found
}

// `components` are those of the line that's changed, as they're printed.
fn closest(vectors: [Twelfths], product: Rows, components: [Text]) -> Rows {
  forms = [product] + vectors.map(vector => shifted(product, vector))
  forms.sorted_by(
    form => (
      [0, 1, 2].count(i => spelled_row(form[i]) != components[i]),
      form.map(row => row[3].floor_mod(12)),
    )
  )[0]
}

// Tries every line, and everything that could take its place.
fn expected_fixes(vectors: [Twelfths], listed: [Rows]) -> List<Text> {
  var changes = List<Text>(), deletes = List<Text>()
  for at in 0..listed.size + vectors.size {
    var other_vectors = copy vectors, others = copy listed
    components = if at < listed.size {
      others.remove(at).map(row => spelled_row(row))
    } else {
      other_vectors.remove(at - listed.size).map(twelfths => fraction(twelfths))
    }

    other_vectors = without_repeats(other_vectors)
    for text in completions(
      other_vectors,
      others,
      rows => closest(other_vectors, rows, components),
    ) {
      changes.push("change line {at + 1} to {text}")
    }

    if is_group(other_vectors, others) { deletes.push("delete line {at + 1}") }
  }

  changes
    + completions(without_repeats(vectors), listed, rows => rows).map(text => "add {text}")
    + deletes
}

fn expected_report(vectors: [Twelfths], listed: [Rows]) -> Report {
  endless = endless_lines(listed)
  sums = missing_sums(vectors)
  if not sums.is_empty() {
    return :problems(endless + sums, expected_fixes(vectors, listed))
  }

  problems = endless
    + turned_vectors(vectors, listed)
    + duplicates_and_missing(vectors, listed)
      .filter(line => endless.is_empty() or not line.starts_with("missing"))
  if not problems.is_empty() { return :problems(problems, expected_fixes(vectors, listed)) }

  distinct = Set.of(vectors.map(vector => spelled_vector(vector)))
  :group(listed.size, distinct.count(vector => vector != "0,0,0"))
}

// Edits the lines as a user would who had read the fix.
fn after_fix(lines: [Text], fix: Str) -> List<Text> {
  var edited = copy lines
  if fix.strip_prefix("add ") is some(line) { return edited + [copy line] }
  (command, replacement) = fix.cut_text(" to ")
  line_number = command.words().last()?.to_int() else panic("no line is named")
  edited[line_number - 1] = replacement else ""
  edited
}

fn compare(vectors: [Twelfths], listed: [Rows]) {
  lines = typed_lines(vectors, listed, prefers_decimals: false)
  found = report.check(lines.join("\n"))
  expect found == expected_report(vectors, listed)
  expect report.check(typed_lines(vectors, listed, prefers_decimals: true).join("\n")) == found
  if found is :problems(_, fixes) {
    for fix in fixes {
      expect report.check(after_fix(lines, fix).join("\n")) is :group(_, _)
    }
  }

  // The verdict also follows from what a group is, whatever the wording.
  expect (found is :group(_, _))
    == (missing_sums(vectors).is_empty()
      and duplicates_and_missing(vectors, listed).is_empty()
      and is_closed_with_identity(vectors, listed))
}

test "any list is reported as the model says" (
  lattice: Lattice,
  first: (Rotation, Shift),
  rest: List<(Rotation, Shift)>,
) {
  set_time_limit(120s)
  compare(
    lattice.vectors,
    ([first] + rest).map(((rotation, shift)) => shifted(rotation.rows, shift.twelfths)),
  )
}

// Few generated lists are groups, but many of these are.
test "the powers of an operation are reported as the model says" {
  lattice = each(Lattice.all)
  generator = shifted(each(Rotation.all).rows, each(Shift.all).twelfths)
  var powers: List<Rows> = [generator]
  for _ in 0..6 {
    compare(lattice.vectors, powers)
    powers.push(times(generator, powers[powers.size - 1]))
  }
}

test "any centering is reported as the model says" (shifts: List<Shift>, rotation: Rotation) {
  compare(shifts.map(shift => shift.twelfths), [Rotation.same.rows, rotation.rows])
}

test "a usual centering with one vector left out is reported as the model says" {
  var vectors = copy each(Lattice.all).vectors
  vectors.remove(each(0..vectors.size))
  compare(vectors, [Rotation.same.rows, each(Rotation.all).rows])
}

// Returns the group that the generators make, or none if it's too large for the model.
fn generated_group(vectors: [Twelfths], generators: [Rows]) -> List<Rows>? {
  var group: List<Rows> = [Rotation.same.rows], done = 0
  while done < group.size {
    for generator in generators {
      product = times(group[done], generator)
      if not group.any(rows => is_alike(vectors, rows, product)) { group.push(product) }
    }

    if group.size > 12 { return none }
    done += 1
  }

  group
}

// A number in a slip chooses a line.
type Slip =
  | drop_operation(u8)
  | repeat_operation(u8, Shift)
  | move_operation(u8, Shift)
  | insert_operation(u8, Rotation, Shift)
  | replace_operation(u8, Rotation, Shift)
  | drop_vector(u8)
  | insert_vector(Shift)

fn make_slip(slip: Slip, edit vectors: List<Twelfths>, edit listed: List<Rows>) {
  size = listed.size
  match slip {
    :drop_operation(n) => if size > 1 { _ = listed.remove(n % size) }
    :repeat_operation(n, shift) => listed.push(shifted(listed[n % size], shift.twelfths))
    :move_operation(n, shift) => listed[n % size] = shifted(listed[n % size], shift.twelfths)
    :insert_operation(n, rotation, shift) =>
      listed.insert(n % size, shifted(rotation.rows, shift.twelfths))
    :replace_operation(n, rotation, shift) =>
      listed[n % size] = shifted(rotation.rows, shift.twelfths)
    :drop_vector(n) => if vectors.size > 0 { _ = vectors.remove(n % vectors.size) }
    :insert_vector(shift) => vectors.push(shift.twelfths)
  }
}

// Few generated lists have a fix, but most of these do.
test "a group with a slip or two is reported as the model says" (
  lattice: Lattice,
  generators: [(Rotation, Shift); 2],
  slip: Slip,
  another: Slip?,
) {
  set_time_limit(120s)
  var vectors = copy lattice.vectors[1..]
  both = generators.map(((rotation, shift)) => shifted(rotation.rows, shift.twelfths))
  var listed = generated_group(vectors, both) else generated_group(vectors, both[..1]) else both
  make_slip(slip, edit vectors, edit listed)
  if another is some(second) { make_slip(second, edit vectors, edit listed) }
  compare(vectors, listed)
}

test "every short list is reported as the model says" {
  set_time_limit(120s)
  vectors = [each(Shift.all), each(Shift.all)].map(shift => shift.twelfths)[..each(0..3)]
  for a in Rotation.all {
    compare(vectors, [a.rows])
    for b in Rotation.all {
      compare(vectors, [a.rows, b.rows])
      compare(vectors, [a.rows, Rotation.same.rows, b.rows])
    }
  }
}

// How a list's one centering line was typed.
type CenteringSlip = forgotten | mistyped(Shift) | as_operation(u8, Rotation, Shift)

test "a centered group whose centering line has a slip is still a group, or has a fix" (
  generators: [(Rotation, Shift); 2],
  slip: CenteringSlip,
) {
  set_time_limit(120s)
  both = generators.map(((rotation, shift)) => shifted(rotation.rows, shift.twelfths))
  for intended in standard_vectors {
    var listed = generated_group([intended], both) else continue
    if not is_group([intended], listed) { continue }
    var vectors = List<Twelfths>()
    match slip {
      :forgotten => {}
      :mistyped(shift) => vectors.push(shift.twelfths)
      :as_operation(n, rotation, shift) =>
        listed.insert(n % listed.size, shifted(rotation.rows, shift.twelfths))
    }

    found = report.check(typed_lines(vectors, listed, prefers_decimals: false).join("\n"))
    expect found is not :problems(_, [])
    compare(vectors, listed)
  }
}

// Some of these are mended by either of two centering lines.
test "every part of a small face-centered group is reported as the model says" {
  set_time_limit(120s)
  other = each(Rotation.twofold.rows, shifted(Rotation.same.rows, [0, 3, 3]))
  vectors = each(List<Twelfths>(), [[0, 0, 0]], [[6, 6, 0]], [[6, 6, 4], [0, 0, 0]])
  group = [Rotation.same.rows, other].flat_map(
    rows => Lattice.all_faces.vectors.map(vector => shifted(rows, vector))
  )
  for members in subsets_of(group)[1..] { compare(vectors, members) }
}
