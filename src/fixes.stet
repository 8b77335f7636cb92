// Finds the ways to make a list a group by changing, adding or deleting one line.
import ./closure { Product, are_alike, is_present }
import ./groups
import ./lattice { Centering }
import ./lists { CenteringLine, Entry, Listing }
import ./operations { Operation, Symmetry, compose }
import ./translations { Translation, no_translation }

part proofs/fixing

// What a line may hold.
pub type Item = operation(Symmetry) | centering(Translation)

pub type Fix = change(line_number: Int, Item) | add(Item) | delete(line_number: Int)

// The lines that show one reason why a list isn't a group. `missing` is the sum or the product of
// those lines, if that's what the list lacks and it could be written on a line.
data Clue { lines: List<Int> = [], missing: Item? = none }

// What came of trying to complete a list with one more line. Each item that was tried either makes
// it a group, or leaves a clue, whose lines are `in_the_way`.
data Attempt { completions: List<Item> = [], in_the_way: List<Int> = [] }

// Returns every fix, in the order that they're printed. An add completes the list, and a change
// completes the list without one line.
pub fn find(listing: Listing) -> List<Fix> {
  proved require lists.has_distinct_numbers(listing)
  claim every fix in result { mends(listing, fix) }

  clue = find_clue(listing) else return []
  attempt = try_to_complete(listing, clue)
  var fixes = List<Fix>()
  for item in attempt.completions { fixes.append(fixes_that_add(listing, item)) }
  for line_number in suspects(listing, clue, attempt) {
    fixes.append(fixes_to_line(listing, line_number))
  }

  fixes.sorted_by(fix => place_of(fix))
}

// A list that's one line short of a group lacks only that line, so there's just one thing that's
// missing to try. The standard centering lines are only tried if that fails, and two may work.
fn try_to_complete(listing: Listing, clue: Clue) -> Attempt {
  claim every item in result.completions { mends(listing, :add(item)) }

  missing = clue.missing else return Attempt {}
  var attempt = Attempt {}
  for choices in [[missing][..], standard_lines_for(listing)] {
    for item in choices {
      match find_clue(with_item(copy listing, item)) {
        none => attempt.completions.push(item)
        some(left) => attempt.in_the_way.append(left.lines)
      }
    }

    if not attempt.completions.is_empty() { break }
  }

  attempt
}

// Returns the lines, other than spare ones, that may have a change or a delete. Trying every line
// would be too slow for a long list, and these leave no fix out:
// - A fix has to get rid of the clue. So it touches one of the clue's lines, or drops the only
//   centering vector, or else puts one of `try_to_complete`'s items in place of some other line.
// - Adding that item instead gives a group with that line besides. So if a clue is left, it has
//   that line, which is then `in_the_way`.
// - An attempt ends without that clue only if it has completed the list. Then two groups share all
//   but a line or two, and a subgroup's size divides the group's. So the line is the only centering
//   vector, or one of two operations, or one of three in a list with no centering.
fn suspects(listing: Listing, clue: Clue, attempt: Attempt) -> List<Int> {
  spare = spare_vectors(listing.vectors())
  operation_lines = listing.entries.map(entry => entry.line_number)
  vector_lines =
    listing.centering_lines.filter(line => not spare.has(line.vector)).map(line => line.line_number)

  var suspected = Set.of(clue.lines)
  suspected.extend(attempt.in_the_way)
  if vector_lines.size == 1 { suspected.extend(vector_lines) }

  is_short = operation_lines.size <= if vector_lines.is_empty() { 3 } else { 2 }
  if is_short and not attempt.completions.is_empty() { suspected.extend(operation_lines) }
  (operation_lines + vector_lines).filter(line_number => suspected.has(line_number))
}

// Removing a spare line changes nothing, so what can be added can also take its place.
fn fixes_that_add(listing: Listing, item: Item) -> List<Fix> {
  proved require lists.has_distinct_numbers(listing), mends(listing, :add(item))
  claim every fix in result { mends(listing, fix) }

  added = reported_form(listing, item)
  form = closest_form(listing, none, item)
  proof any_form_will_do(all_vectors(listing), all_operations(listing), added, item)

  var fixes: List<Fix> = [:add(added)]
  spare = spare_vectors(listing.vectors())
  for line in listing.centering_lines {
    invariant every fix in fixes { mends(listing, fix) }

    if not spare.has(line.vector) { continue }
    proof spare_line_will_do(listing, line, form)
    fixes.push(:change(line.line_number, form))
  }

  fixes
}

// A line is deleted if the rest is a group, and is otherwise changed to what completes the rest.
fn fixes_to_line(listing: Listing, line_number: Int) -> List<Fix> {
  claim every fix in result { mends(listing, fix) }

  rest = without_line(listing, line_number)
  clue = find_clue(rest) else return [:delete(line_number)]
  typed = listing.entries.first_where(entry => entry.line_number == line_number)?.operation
  var fixes = List<Fix>()
  for item in try_to_complete(rest, clue).completions {
    form = closest_form(rest, typed, item)
    proof any_form_will_do(all_vectors(rest), all_operations(rest), form, item)
    fixes.push(:change(line_number, form))
  }

  fixes
}

// The centering lines of A, B, C and I lattices.
const standard_lines: [Item] = [
  :centering(Translation { x: 0, y: 6, z: 6 }),
  :centering(Translation { x: 6, y: 0, z: 6 }),
  :centering(Translation { x: 6, y: 6, z: 0 }),
  :centering(Translation { x: 6, y: 6, z: 6 }),
]

// Beside another vector, a new one only leaves the centering complete if it's a missing sum, which
// is tried anyway.
fn standard_lines_for(listing: Listing) -> [Item] {
  has_centering = listing.centering_lines.any(line => line.vector != no_translation)
  if has_centering { [] } else { standard_lines }
}

// Returns the vectors that any one line could do without: 0,0,0, and those that are repeated.
fn spare_vectors(vectors: [Translation]) -> Set<Translation> {
  claim every vector in result { is_spare(vectors, vector) }

  var seen = Set<Translation>(), spare = Set.of([no_translation])
  for at, vector in vectors {
    invariant every earlier in seen {
      any j in 0..at { vectors[j] == earlier }
    }

    if seen.has(vector) { spare.add(vector) } else { seen.add(vector) }
  }

  spare
}

table place_of(fix: Fix) -> (Int, Int) {
  :change(line_number, _) => (0, line_number)
  :add(_)                 => (1, 0)
  :delete(line_number)    => (2, line_number)
}

// Returns none for a group.
fn find_clue(listing: Listing) -> Clue? {
  claim if result is none { is_group(all_vectors(listing), all_operations(listing)) }

  (vectors, listed) = (listing.vectors(), listing.operations())
  if lattice.find_open_pair(vectors) is some((a, b)) {
    lines = listing.centering_lines.filter(line => line.vector == a or line.vector == b)
    return Clue { lines: lines.map(line => line.line_number), missing: :centering(a.plus(b)) }
  }

  if listed.is_empty() { return Clue {} }
  centering = Centering(vectors) catch _ { panic("no sum is missing") }
  numbers = listing.entries.map(entry => entry.line_number)
  flaw = groups.find_flaw(centering, listed) else {
    proof any_centering_will_do(vectors, centering, listed)
    return none
  }

  match flaw {
    :duplicates(i, j) => Clue { lines: [numbers[i], numbers[j]] }
    :missing(Product { operation, second, first }) => Clue {
      lines: [numbers[second], numbers[first]],
      missing: item_of(operation),
    }
    :misfit(at) => Clue { lines: [numbers[at]] }
  }
}

// Returns none if a coefficient is too large, since the line couldn't be read back.
fn item_of(product: Operation) -> Item? { :operation(try Symmetry.of(product)) }

// Of a missing operation's forms, returns the one that the report names, which is the first that
// comes up when pairs are multiplied in `closure.find_missing`'s order.
fn reported_form(listing: Listing, item: Item) -> Item {
  claim is_form_of(all_vectors(listing), result, item)

  :operation(missing) = item else return item
  vectors = Set.of(listing.vectors() + [no_translation])
  for second in listing.entries {
    for first in listing.entries {
      product = compose(second.operation, first.operation)
      if product.matrix == missing.matrix
          and vectors.has(product.translation.minus(missing.translation)) {
        return :operation(Operation { ..missing, translation: product.translation })
      }
    }
  }

  panic("an operation is only added if it's a product")
}

// Of an operation's forms, returns the one that keeps the most of `typed`, which it replaces, and
// then has the smallest translation.
fn closest_form(listing: Listing, typed: Symmetry?, item: Item) -> Item {
  claim is_form_of(all_vectors(listing), result, item)

  :operation(operation) = item else return item
  var closest = operation
  for line in listing.centering_lines {
    form = Operation { ..operation, translation: operation.translation.plus(line.vector) }
    if distance(typed, form) < distance(typed, closest) { closest = form }
  }

  :operation(closest)
}

// `typed` is none for a centering line, which has no component in common with any operation.
fn distance(typed: Symmetry?, form: Operation) -> (Int, Int, Int, Int) {
  Operation { matrix: m, translation: t } = form
  changed = if typed is some(Operation { matrix, translation }) {
    [
      (m.x, t.x) != (matrix.x, translation.x),
      (m.y, t.y) != (matrix.y, translation.y),
      (m.z, t.z) != (matrix.z, translation.z),
    ].count(differs => differs)
  } else {
    3
  }

  (changed, t.x, t.y, t.z)
}

fn without_line(listing: Listing, line_number: Int) -> Listing {
  Listing {
    ..listing,
    entries: listing.entries.filter(entry => entry.line_number != line_number),
    centering_lines: listing.centering_lines.filter(line => line.line_number != line_number),
  }
}

// The number of a line that isn't in the file. Where a line stands makes no difference to a
// verdict.
const new_line = 0

fn with_item(take listing: Listing, item: Item) -> Listing {
  claim if item is :operation(operation) {
    all_operations(result) == all_operations(listing) + [operation]
      and all_vectors(result) == all_vectors(listing)
  }

  claim if item is :centering(vector) {
    all_vectors(result) == all_vectors(listing) + [vector]
      and all_operations(result) == all_operations(listing)
  }

  var longer = listing
  match item {
    :operation(operation) => longer.entries.push(Entry { line_number: new_line, operation })
    :centering(vector) =>
      longer.centering_lines.push(CenteringLine { line_number: new_line, vector })
  }

  longer
}
