// Finds the ways to make a list a group by changing, adding or deleting one line.
import ./closure { Product, are_alike, is_present }
import ./groups
import ./lattice { Centering }
import ./lists { CenteringLine, Entry, Listing }
import ./operations { Operation, Symmetry }
import ./translations { Translation, no_translation }

part proofs/fixing

// What a line may hold.
pub type Item = operation(Symmetry) | centering(Translation)

pub type Fix = change(line_number: Int, Item) | add(Item) | delete(line_number: Int)

// One reason why a list isn't a group, and the lines that show it. `missing` is the sum or the
// product of those lines, if that's what the list lacks and it could be written on a line.
data Flaw { lines: List<Int> = [], missing: Item? = none }

// Returns every fix, in the order that they're printed. If the report names just one product as
// missing, `named` is that product, so that it's added in the same form.
//
// Only a few lines need trying. A fix has to get rid of the flaw, so it either touches one of the
// flaw's lines, or supplies what's missing or a standard centering line. If it supplies that in
// place of another line, then adding it instead gives a list with a flaw that involves that line,
// or else a group that can spare it.
pub fn find(listing: Listing, named: Operation?) -> List<Fix> {
  proved require lists.has_distinct_numbers(listing)
  claim every fix in result { mends(listing, fix) }

  flaw = find_flaw(listing) else return []
  spare = spare_vectors(listing.vectors())
  var suspects = Set.of(flaw.lines)
  addition = if named is some(product) { item_of(product) } else { flaw.missing }
  var fixes = if addition is some(item) { fix_by_adding(listing, item, edit suspects) } else { [] }

  // Adding what's missing stands alone, but a standard line may still take another line's place.
  is_mended = not fixes.is_empty()
  for item in standard_lines_for(listing) {
    found = fix_by_adding(listing, item, edit suspects)
    if not is_mended { fixes.append(found) }
  }

  // A subgroup's size divides the group's. So of the other lines, a group can only spare one of two
  // operations, or its only centering vector. Dropping that vector may also mend any other flaw.
  operation_lines = listing.entries.map(entry => entry.line_number)
  vector_lines =
    listing.centering_lines.filter(line => not spare.has(line.vector)).map(line => line.line_number)
  if operation_lines.size <= 2 { suspects.extend(operation_lines) }
  if vector_lines.size == 1 { suspects.extend(vector_lines) }
  for line_number in operation_lines + vector_lines {
    if suspects.has(line_number) { fixes.append(fix_line(listing, line_number)) }
  }

  fixes.sorted_by(fix => place_of(fix))
}

// Returns the fixes that add `item`. If there are none, the lines that are in its way become
// suspects.
fn fix_by_adding(listing: Listing, item: Item, edit suspects: Set<Int>) -> List<Fix> {
  proved require lists.has_distinct_numbers(listing)
  claim every fix in result { mends(listing, fix) }

  if find_flaw(with_item(listing, item)) is some(flaw) {
    suspects.extend(flaw.lines)
    return []
  }

  // Removing a spare line changes nothing, so what can be added can also take its place.
  var fixes: List<Fix> = [:add(item)]
  spare = spare_vectors(listing.vectors())
  form = closest_form(listing, none, item)
  proof any_form_will_do(all_vectors(listing), all_operations(listing), form, item)
  for line in listing.centering_lines {
    invariant every fix in fixes { mends(listing, fix) }

    if not spare.has(line.vector) { continue }
    proof spare_line_will_do(listing, line, form)
    fixes.push(:change(line.line_number, form))
  }

  fixes
}

// The centering lines of A, B, C and I lattices.
const standard_lines: List<Item> = [
  :centering(Translation { x: 0, y: 6, z: 6 }),
  :centering(Translation { x: 6, y: 0, z: 6 }),
  :centering(Translation { x: 6, y: 6, z: 0 }),
  :centering(Translation { x: 6, y: 6, z: 6 }),
]

// Returns the lines to try on a list that isn't a group, besides what it's missing. Beside another
// vector, a new one only leaves the centering complete if it's a missing sum. With no other, it can
// only mend missing products.
fn standard_lines_for(listing: Listing) -> List<Item> {
  if listing.vectors().all(vector => vector == no_translation) { standard_lines } else { [] }
}

// Returns the vectors that any one line could do without: 0,0,0, and those that are repeated.
fn spare_vectors(vectors: [Translation]) -> Set<Translation> {
  claim every vector in result { is_spare(vectors, vector) }

  var seen = Set<Translation>(), spare = Set.of([no_translation])
  for at, vector in vectors {
    invariant every earlier in seen {
      any j in 0..at { vectors[j] == earlier }
    }

    if seen.has(vector) { spare.add(vector) } else { seen.add(vector) }
  }

  spare
}

table place_of(fix: Fix) -> (Int, Int) {
  :change(line_number, _) => (0, line_number)
  :add(_)                 => (1, 0)
  :delete(line_number)    => (2, line_number)
}

// A list that's one line short of a group lacks only that line, so there's one thing that's missing
// to try. Failing that, two standard lines may each give the same group.
fn fix_line(listing: Listing, line_number: Int) -> List<Fix> {
  claim every fix in result { mends(listing, fix) }

  rest = without_line(listing, line_number)
  flaw = find_flaw(rest) else return [:delete(line_number)]
  missing = flaw.missing else return []
  typed = listing.entries.first_where(entry => entry.line_number == line_number)?.operation
  item = closest_form(rest, typed, missing)
  if find_flaw(with_item(rest, item)) is none { return [:change(line_number, item)] }

  standard_lines_for(rest)
    .filter(line => find_flaw(with_item(copy rest, line)) is none)
    .map(line => Fix.change(line_number, line))
}

fn find_flaw(listing: Listing) -> Flaw? {
  claim if result is none { is_group(all_vectors(listing), all_operations(listing)) }

  (vectors, listed) = (listing.vectors(), listing.operations())
  if lattice.find_open_pair(vectors) is some((a, b)) {
    lines = listing.centering_lines.filter(line => line.vector == a or line.vector == b)
    return Flaw { lines: lines.map(line => line.line_number), missing: :centering(a.plus(b)) }
  }

  if listed.is_empty() { return Flaw {} }
  centering = Centering(vectors) catch _ { panic("no sum is missing") }
  numbers = listing.entries.map(entry => entry.line_number)
  flaw = groups.find_flaw(centering, listed) else {
    proof any_centering_will_do(vectors, centering, listed)
    return none
  }

  match flaw {
    :duplicates(i, j) => Flaw { lines: [numbers[i], numbers[j]] }
    :missing(Product { operation, second, first }) => Flaw {
      lines: [numbers[second], numbers[first]],
      missing: item_of(operation),
    }
    :misfit(at) => Flaw { lines: [numbers[at]] }
  }
}

// Returns none if a coefficient is too large, since the line couldn't be read back.
fn item_of(product: Operation) -> Item? { :operation(try Symmetry.of(product)) }

// Of an operation's forms, returns the one that keeps the most of `typed`, which it replaces, and
// then has the smallest translation.
fn closest_form(listing: Listing, typed: Symmetry?, item: Item) -> Item {
  claim is_form_of(all_vectors(listing), result, item)

  :operation(operation) = item else return item
  var closest = operation
  for line in listing.centering_lines {
    form = Operation { ..operation, translation: operation.translation.plus(line.vector) }
    if distance(typed, form) < distance(typed, closest) { closest = form }
  }

  :operation(closest)
}

// `typed` is none for a centering line, which has no component in common with any operation.
fn distance(typed: Symmetry?, form: Operation) -> (Int, Int, Int, Int) {
  Operation { matrix: m, translation: t } = form
  changed = if typed is some(Operation { matrix, translation }) {
    [
      (m.x, t.x) != (matrix.x, translation.x),
      (m.y, t.y) != (matrix.y, translation.y),
      (m.z, t.z) != (matrix.z, translation.z),
    ].count(differs => differs)
  } else {
    3
  }

  (changed, t.x, t.y, t.z)
}

fn without_line(listing: Listing, line_number: Int) -> Listing {
  Listing {
    ..listing,
    entries: listing.entries.filter(entry => entry.line_number != line_number),
    centering_lines: listing.centering_lines.filter(line => line.line_number != line_number),
  }
}

// The number of a line that isn't in the file. Where a line stands makes no difference to a
// verdict.
const new_line = 0

fn with_item(take listing: Listing, item: Item) -> Listing {
  claim if item is :operation(operation) {
    all_operations(result) == all_operations(listing) + [operation]
      and all_vectors(result) == all_vectors(listing)
  }

  claim if item is :centering(vector) {
    all_vectors(result) == all_vectors(listing) + [vector]
      and all_operations(result) == all_operations(listing)
  }

  var longer = listing
  match item {
    :operation(operation) => longer.entries.push(Entry { line_number: new_line, operation })
    :centering(vector) =>
      longer.centering_lines.push(CenteringLine { line_number: new_line, vector })
  }

  longer
}
