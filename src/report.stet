// Checks a file's contents, and puts what was found into words.
import ./closure { Product }
import ./fixes { Fix, Item }
import ./groups { Misfit }
import ./lattice { Centering }
import ./lists { BadLine, Entry, Listing }
import ./notation { operation_text, vector_text }
import ./operations
import ./orders { Endless }
import ./translations { Translation }

pub type Report =
  | group(operations: Int, centering_vectors: Int)
  | problems(List<Text>, fixes: List<Text>)

const no_operations = "no operations are listed, not even x,y,z"

pub fn check(contents: [u8]) -> Report {
  spec listing = lists.parse(contents)
  spec listed = listing.operations()
  spec endless_lines =
    orders.find_endless(listed).map(found => describe_endless(listing.entries, found))

  // A file is called a group exactly when all of it was read, and it is one.
  claim (result is :group(_, _))
    == (listing.bad_lines.is_empty()
      and Centering(listing.vectors()) returns centering
      and not listed.is_empty()
      and groups.has_no_duplicates(centering, listed)
      and groups.is_closed(centering, listed))

  claim if result is :group(operation_count, vector_count) {
    Centering(listing.vectors()) returns centering
      and closure.is_present(centering, listed, operations.identity)
      and operation_count == listed.size
      and vector_count == centering.vectors.size - 1
  }

  // Any other file has a problem for each thing that was found, and no others.
  claim if result is :problems(problems, _) { not problems.is_empty() }
  claim if result is :problems(problems, _) and not listing.bad_lines.is_empty() {
    problems == listing.bad_lines.map(bad => describe_bad_line(bad))
  }

  claim if result is :problems(problems, _)
      and listing.bad_lines.is_empty()
      and Centering(listing.vectors()) fails incomplete {
    problems == endless_lines + incomplete.missing_sums.keys().map(sum => describe_missing_sum(sum))
  }

  claim if result is :problems(problems, _)
      and listing.bad_lines.is_empty()
      and Centering(listing.vectors()) returns centering {
    if listed.is_empty() {
      problems == [no_operations]
    } else {
      misfits = groups.find_misfits(centering, listed)
      duplicates = closure.find_duplicates(centering, listed)
      missing = if endless_lines.is_empty() { closure.find_missing(centering, listed) } else { [] }
      problems
        == endless_lines
          + misfits.map(misfit => describe_misfit(listing.entries, misfit))
          + duplicates.map(group => describe_duplicates(listing.entries, group))
          + missing.map(product => describe_missing(listing.entries, product))
    }
  }

  // Each fix that's offered leaves a list that's called a group.
  claim if result is :problems(_, offers) {
    (offers.is_empty() or listing.bad_lines.is_empty()) and are_fixes(listing, offers)
  }

  claim if listing.bad_lines.is_empty() and fixes.is_group(listing.vectors(), listed) {
    result is :group(_, _)
  }

  parsed = lists.parse(contents)
  Listing { entries, bad_lines, .. } = parsed

  // Going on without a line, or without a centering vector, would name products that aren't
  // missing.
  if not bad_lines.is_empty() {
    return :problems(bad_lines.map(bad => describe_bad_line(bad)), [])
  }

  symmetries = parsed.operations()
  endless = orders.find_endless(symmetries)
  var problems = endless.map(found => describe_endless(entries, found))
  centering = Centering(parsed.vectors()) catch incomplete {
    problems.append(incomplete.missing_sums.keys().map(sum => describe_missing_sum(sum)))
    return :problems(problems, describe_fixes(parsed))
  }

  if entries.is_empty() { return :problems([no_operations], []) }

  // This is the verdict. What follows only explains why a list isn't a group.
  if groups.find_flaw(centering, symmetries) is none {
    return :group(entries.size, centering.vectors.size - 1)
  }

  misfits = groups.find_misfits(centering, symmetries)
  duplicates = closure.find_duplicates(centering, symmetries)

  // Adding products could never complete a list that has an endless line or pair.
  missing = if endless.is_empty() { closure.find_missing(centering, symmetries) } else { [] }
  proof groups.problems_match_verdict(centering, symmetries)
  problems.append(misfits.map(misfit => describe_misfit(entries, misfit)))
  problems.append(duplicates.map(group => describe_duplicates(entries, group)))
  problems.append(missing.map(product => describe_missing(entries, product)))
  :problems(problems, describe_fixes(parsed))
}

fn describe_bad_line(bad: BadLine) -> Text { "line {bad.line_number}: {bad.mistake.message}" }

fn describe_endless(entries: [Entry], endless: Endless) -> Text {
  proved require orders.is_within(endless, entries.size)

  match endless {
    :single(at) => "line {entries[at].line_number}: can't be in any group,"
      + " since repeating it never gives x,y,z"
    :pair(i, j) => "lines {entries[i].line_number} and {entries[j].line_number}: can't be in one"
      + " group, since repeating their product never gives x,y,z"
  }
}

fn describe_missing_sum(sum: Translation) -> Text {
  "missing: centering {vector_text(sum)}  # a sum of listed centering vectors"
}

fn describe_misfit(entries: [Entry], misfit: Misfit) -> Text {
  require misfit.at < entries.size

  entry = entries[misfit.at]
  turned = operations.rotate(entry.operation.matrix, misfit.vector)
  "line {entry.line_number}: turns the centering vector {vector_text(misfit.vector)}"
    + " into {vector_text(turned)}, which isn't one"
}

fn describe_duplicates(entries: [Entry], group: [Size]) -> Text {
  proved require every at in group { at < entries.size }

  members =
    group.map(at => "line {entries[at].line_number} ({operation_text(entries[at].operation)})")
  "duplicates: {members.join(" = ")}"
}

// The reason is written as a comment, so that all that follows the colon can be pasted into the
// list.
fn describe_missing(entries: [Entry], product: Product) -> Text {
  require product.first < entries.size, product.second < entries.size

  (first, second) = (entries[product.first].line_number, entries[product.second].line_number)
  "missing: {operation_text(product.operation)}  # line {first}, then line {second}"
}

spec fn are_fixes(listing: Listing, offers: [Text]) -> Bool {
  every offer in offers {
    any fix: Fix { fixes.mends(listing, fix) and offer == describe_fix(fix) }
  }
}

fn describe_fixes(listing: Listing) -> List<Text> {
  proved require lists.has_distinct_numbers(listing)
  claim are_fixes(listing, result)

  fixes.find(listing).map(fix => describe_fix(fix))
}

fn describe_fix(fix: Fix) -> Text {
  match fix {
    :change(line_number, item) => "change line {line_number} to {item_text(item)}"
    :add(item) => "add {item_text(item)}"
    :delete(line_number) => "delete line {line_number}"
  }
}

fn item_text(item: Item) -> Text {
  match item {
    :operation(operation) => operation_text(operation)
    :centering(vector) => "centering {vector_text(vector)}"
  }
}

// Returns one line about the file, and then an indented line for each problem and each fix.
pub fn Report.text_for(self, name: Str) -> Text {
  claim if self is :problems(problems, offers) {
    result
      == "{name}: {problems.size.with_noun("problem", "problems")}\n".bytes
        + problems.flat_map(problem => "  {problem}\n".bytes)
        + if offers.is_empty() {
          []
        } else {
          "  fix: {offers[0]}\n".bytes + offers[1..].flat_map(offer => "  or: {offer}\n".bytes)
        }
  }

  match self {
    :group(operation_count, vector_count) => {
      listed = operation_count.with_noun("operation", "operations")
      vectors = vector_count.with_noun("centering vector", "centering vectors")
      "{name}: closed group ({listed}, {vectors})\n"
    }
    :problems(problems, offers) => {
      var text = "{name}: {problems.size.with_noun("problem", "problems")}\n"
      for problem in problems { text.add("  {problem}\n") }
      if offers.first() is some(first) {
        text.add("  fix: {first}\n")
        for offer in offers[1..] { text.add("  or: {offer}\n") }
      }

      text
    }
  }
}
