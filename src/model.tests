// Compares whole reports with a slow model that's written from SPEC.md. The model only borrows the
// program's spelling of an operation, which has tests of its own.
import ./notation
import ./report

// An augmented matrix: each row is three coefficients and a translation in twelfths.
type Rows = [[Int; 4]; 3]

table Rotation | rows: Rows {
  same         | [[1, 0, 0, 0], [0, 1, 0, 0], [0, 0, 1, 0]]
  inversion    | [[-1, 0, 0, 0], [0, -1, 0, 0], [0, 0, -1, 0]]
  twofold      | [[-1, 0, 0, 0], [0, -1, 0, 0], [0, 0, 1, 0]]
  fourfold     | [[0, -1, 0, 0], [1, 0, 0, 0], [0, 0, 1, 0]]
  threefold    | [[0, -1, 0, 0], [1, -1, 0, 0], [0, 0, 1, 0]]
  diagonal     | [[0, 0, 1, 0], [1, 0, 0, 0], [0, 1, 0, 0]]
}

table Shift   | twelfths: [Int; 3] {
  still       | [0, 0, 0]
  whole_cells | [12, -24, 0]
  face        | [6, -6, 0]
  body        | [6, 6, 18]
  thirds      | [-4, 4, 4]
  uneven      | [1, 3, -7]
}

table Lattice  | vectors: List<[Int; 3]> {
  primitive    | [[0, 0, 0]]
  one_face     | [[0, 0, 0], [6, 6, 0]]
  body         | [[0, 0, 0], [6, 6, 6]]
  rhombohedral | [[0, 0, 0], [8, 4, 4], [4, 8, 8]]
  all_faces    | [[0, 0, 0], [0, 6, 6], [6, 0, 6], [6, 6, 0]]
}

fn shifted(rows: Rows, twelfths: [Int; 3]) -> Rows {
  var moved = rows
  for i in 0..3 { moved[i][3] += twelfths[i] }
  moved
}

fn times(a: Rows, b: Rows) -> Rows {
  var product: Rows = [[0; 4]; 3]
  for i in 0..3 {
    product[i][3] = a[i][3]
    for j in 0..4 {
      for k in 0..3 { product[i][j] += a[i][k] * b[k][j] }
    }
  }

  product
}

fn is_alike(lattice: Lattice, a: Rows, b: Rows) -> Bool {
  lattice.vectors.any(vector => {
    [0, 1, 2].all(i => a[i][..3] == b[i][..3] and (a[i][3] - b[i][3] - vector[i]) % 12 == 0)
  })
}

fn signed(n: Int) -> Text {
  if n < 0 { "{n}" } else { "+{n}" }
}

fn typed(rows: Rows) -> Text {
  rows.map(row => "{row[3]}/12{signed(row[2])}z{signed(row[1])}y{signed(row[0])}x").join(", ")
}

fn spelled(rows: Rows) -> Text {
  notation.operation_text(notation.parse_operation(typed(rows)))
}

fn duplicates_and_missing(lattice: Lattice, listed: [Rows]) -> List<Text> {
  var lines = List<Text>()
  positions = List.filled_by(listed.size, at => at)
  for at, rows in listed {
    group = positions.filter(other => is_alike(lattice, listed[other], rows))
    if group.size > 1 and group[0] == at {
      members = group.map(member => "line {member + 1} ({spelled(listed[member])})")
      lines.push("duplicates: {members.join(" = ")}")
    }
  }

  var known = copy listed
  for i, second in listed {
    for j, first in listed {
      product = times(second, first)
      if known.any(rows => is_alike(lattice, rows, product)) { continue }
      known.push(product)
      lines.push("missing: {spelled(product)}  # line {j + 1}, then line {i + 1}")
    }
  }

  lines
}

// Writes out every operation with every centering vector, and multiplies all of those.
fn is_closed_with_identity(lattice: Lattice, listed: [Rows]) -> Bool {
  all = listed.flat_map(rows => lattice.vectors.map(vector => shifted(rows, vector)))
  all.any(rows => is_alike(:primitive, rows, Rotation.same.rows))
    and all.all(a => all.all(b => all.any(rows => is_alike(:primitive, rows, times(a, b)))))
}

fn compare(lattice: Lattice, listed: [Rows]) {
  vectors = lattice.vectors.map(v => "centering {v[0]}/12, {v[1]}/12, {v[2]}/12")
  expected = duplicates_and_missing(lattice, listed)
  is_group = expected.is_empty() and is_closed_with_identity(lattice, listed)
  match report.check((listed.map(rows => typed(rows)) + vectors).join("\n")) {
    :group(operations, _) => expect is_group and operations == listed.size
    :problems(problems) => {
      expect not is_group and not problems.is_empty()
      expect problems.filter(line => not line.contains("turns the centering vector")) == expected
    }
  }
}

test "any list is reported as the model says" (
  lattice: Lattice,
  first: (Rotation, Shift),
  rest: List<(Rotation, Shift)>,
) {
  set_time_limit(120s)
  compare(
    lattice,
    ([first] + rest).map(((rotation, shift)) => shifted(rotation.rows, shift.twelfths)),
  )
}

// Few generated lists are groups, but many of these are.
test "the powers of an operation are reported as the model says" {
  lattice = each(Lattice.all)
  generator = shifted(each(Rotation.all).rows, each(Shift.all).twelfths)
  var powers: List<Rows> = [generator]
  for _ in 0..6 {
    compare(lattice, powers)
    powers.push(times(generator, powers[powers.size - 1]))
  }
}
