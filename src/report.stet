// Checks a file's contents, and puts what was found into words.
import ./closure { Product }
import ./groups { Misfit }
import ./lattice { Centering }
import ./lists { Entry }
import ./notation { operation_text, vector_text }
import ./operations

pub type Report = group(operations: Int, centering_vectors: Int) | problems(List<Text>)

pub fn check(contents: [u8]) -> Report {
  listing = lists.parse(contents)

  // Going on without a line, or without a centering vector, would name products that aren't
  // missing.
  if not listing.bad_lines.is_empty() {
    return :problems(listing.bad_lines.map(bad => "line {bad.line_number}: {bad.mistake.message}"))
  }

  centering = Centering(listing.centering_vectors) catch incomplete {
    return :problems(incomplete.missing_sums.map(sum => {
      "missing: centering {vector_text(sum)}  # a sum of listed centering vectors"
    }))
  }

  entries = listing.entries
  if entries.is_empty() {
    return :problems(["no operations are listed, not even x,y,z"])
  }

  findings = groups.check(centering, entries.map(entry => entry.operation))
  if findings.is_group() { return :group(entries.size, centering.vectors.size - 1) }

  var problems = findings.misfits.map(misfit => describe_misfit(entries, misfit))
  for group in findings.duplicates { problems.push(describe_duplicates(entries, group)) }
  for product in findings.missing { problems.push(describe_missing(entries, product)) }
  :problems(problems)
}

fn describe_misfit(entries: [Entry], misfit: Misfit) -> Text {
  require misfit.at < entries.size

  entry = entries[misfit.at]
  turned = operations.rotate(entry.operation.matrix, misfit.vector)
  "line {entry.line_number}: turns the centering vector {vector_text(misfit.vector)}"
    + " into {vector_text(turned)}, which isn't one"
}

fn describe_duplicates(entries: [Entry], group: [Size]) -> Text {
  require every at in group { at < entries.size }

  members =
    group.map(at => "line {entries[at].line_number} ({operation_text(entries[at].operation)})")
  "duplicates: {members.join(" = ")}"
}

// The reason is written as a comment, so that all that follows the colon can be pasted into the
// list.
fn describe_missing(entries: [Entry], product: Product) -> Text {
  require product.first < entries.size, product.second < entries.size

  (first, second) = (entries[product.first].line_number, entries[product.second].line_number)
  "missing: {operation_text(product.operation)}  # line {first}, then line {second}"
}

// Returns one line about the file, and then an indented line for each problem.
pub fn Report.text_for(self, name: Str) -> Text {
  match self {
    :group(operation_count, vector_count) => {
      listed = operation_count.with_noun("operation", "operations")
      vectors = vector_count.with_noun("centering vector", "centering vectors")
      "{name}: closed group ({listed}, {vectors})\n"
    }
    :problems(problems) => {
      var text = "{name}: {problems.size.with_noun("problem", "problems")}\n"
      for problem in problems { text.add("  {problem}\n") }
      text
    }
  }
}
