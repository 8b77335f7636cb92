// Finds the ways to make a list a group by changing, adding or deleting one line.
import ./groups
import ./lattice { Centering }
import ./lists { CenteringLine, Entry, Listing }
import ./operations { Operation, Symmetry }
import ./translations { Translation }

// What a line may hold.
pub type Item = operation(Symmetry) | centering(Translation)

pub type Fix = change(line_number: Int, Item) | add(Item) | delete(line_number: Int)

// One reason why a list isn't a group. `missing` is a sum or a product that it lacks, if that's the
// reason and it could be written on a line.
data Flaw { missing: Item? = none }

// Returns every fix, in the order that they're printed. If the report names just one product as
// missing, `named` is that product, so that it's added in the same form.
pub fn find(listing: Listing, named: Operation?) -> List<Fix> {
  flaw = find_flaw(listing) else return []
  var fixes = List<Fix>()
  addition = if named is some(product) { item_of(product) } else { flaw.missing }
  if addition is some(item) and find_flaw(with_item(listing, item)) is none {
    fixes.push(:add(item))
  }

  lines = listing.entries.map(entry => entry.line_number)
    + listing.centering_lines.map(line => line.line_number)
  fixes.append(lines.filter_map(line_number => fix_line(listing, line_number)))
  fixes.sorted_by(fix => place_of(fix))
}

table place_of(fix: Fix) -> (Int, Int) {
  :change(line_number, _) => (0, line_number)
  :add(_)                 => (1, 0)
  :delete(line_number)    => (2, line_number)
}

// A line has at most one fix, since a list that's one line short of a group lacks only that line.
fn fix_line(listing: Listing, line_number: Int) -> Fix? {
  rest = without_line(listing, line_number)
  flaw = find_flaw(rest) else return :delete(line_number)
  item = closest_form(listing, line_number, try flaw.missing)
  if find_flaw(with_item(rest, item)) is none { :change(line_number, item) } else { none }
}

fn find_flaw(listing: Listing) -> Flaw? {
  (vectors, listed) = (listing.vectors(), listing.operations())
  if lattice.find_open_pair(vectors) is some((a, b)) {
    return Flaw { missing: :centering(a.plus(b)) }
  }

  if listed.is_empty() { return Flaw {} }
  centering = Centering(vectors) catch _ { panic("no sum is missing") }
  match try groups.find_flaw(centering, listed) {
    :missing(product) => Flaw { missing: item_of(product.operation) }
    :duplicates(_, _) | :misfit(_) => Flaw {}
  }
}

// Returns none if a coefficient is too large, since the line couldn't be read back.
fn item_of(product: Operation) -> Item? { :operation(try Symmetry.of(product)) }

// Of an operation's forms, returns the one that keeps the most of the line that it replaces, and
// then has the smallest translation.
fn closest_form(listing: Listing, line_number: Int, item: Item) -> Item {
  :operation(operation) = item else return item
  typed = listing.entries.first_where(entry => entry.line_number == line_number)?.operation
  var closest = operation
  for line in listing.centering_lines {
    if line.line_number == line_number { continue }
    form = Operation { ..operation, translation: operation.translation.plus(line.vector) }
    if distance(typed, form) < distance(typed, closest) { closest = form }
  }

  :operation(closest)
}

// `typed` is none for a centering line, which has no component in common with any operation.
fn distance(typed: Symmetry?, form: Operation) -> (Int, Int, Int, Int) {
  Operation { matrix: m, translation: t } = form
  changed = if typed is some(Operation { matrix, translation }) {
    [
      (m.x, t.x) != (matrix.x, translation.x),
      (m.y, t.y) != (matrix.y, translation.y),
      (m.z, t.z) != (matrix.z, translation.z),
    ].count(differs => differs)
  } else {
    3
  }

  (changed, t.x, t.y, t.z)
}

fn without_line(listing: Listing, line_number: Int) -> Listing {
  Listing {
    ..listing,
    entries: listing.entries.filter(entry => entry.line_number != line_number),
    centering_lines: listing.centering_lines.filter(line => line.line_number != line_number),
  }
}

// The number of a line that isn't in the file. Where a line stands makes no difference to a
// verdict.
const new_line = 0

fn with_item(listing: Listing, item: Item) -> Listing {
  var longer = copy listing
  match item {
    :operation(operation) => longer.entries.push(Entry { line_number: new_line, operation })
    :centering(vector) =>
      longer.centering_lines.push(CenteringLine { line_number: new_line, vector })
  }

  longer
}
