// Reads a file's lines into operations and centering vectors.
import ./notation { Mistake }
import ./operations { Symmetry }
import ./translations { Translation }

pub data Entry { line_number: Int, operation: Symmetry }
pub data CenteringLine { line_number: Int, vector: Translation }
pub data BadLine { line_number: Int, mistake: Mistake }

pub data Listing {
  entries: List<Entry> = [],
  centering_lines: List<CenteringLine> = [],
  bad_lines: List<BadLine> = [],
}

pub fn Listing.operations(self) -> List<Symmetry> { @entries.map(entry => entry.operation) }

pub fn Listing.vectors(self) -> List<Translation> { @centering_lines.map(line => line.vector) }

// `blank` is also a line that only has a comment.
pub type Line = blank | operation(Symmetry) | centering(Translation) | bad(Mistake)

pub fn parse(contents: [u8]) -> Listing {
  spec lines = text_of(contents).lines()

  // No line is skipped.
  claim every index, line in lines { has_line(result, index + 1, read_line(line)) }

  // Nothing is made up, listed twice or put under another line's number.
  claim every entry in result.entries {
    1 <= entry.line_number <= lines.size
      and read_line(lines[entry.line_number - 1]) == :operation(entry.operation)
  }

  claim every bad in result.bad_lines {
    1 <= bad.line_number <= lines.size
      and read_line(lines[bad.line_number - 1]) == :bad(bad.mistake)
  }

  claim every kept in result.centering_lines {
    1 <= kept.line_number <= lines.size
      and read_line(lines[kept.line_number - 1]) == :centering(kept.vector)
  }

  claim is_in_order(result)
  claim has_distinct_numbers(result)

  text = text_of(contents)
  var listing = Listing {}
  for index, line in text.lines() {
    invariant every i in 0..index { has_line(listing, i + 1, read_line(lines[i])) }
    invariant every entry in listing.entries {
      1 <= entry.line_number <= index
        and read_line(lines[entry.line_number - 1]) == :operation(entry.operation)
    }

    invariant every kept in listing.centering_lines {
      1 <= kept.line_number <= index
        and read_line(lines[kept.line_number - 1]) == :centering(kept.vector)
    }

    invariant has_distinct_numbers(listing)
    invariant every bad in listing.bad_lines {
      1 <= bad.line_number <= index and read_line(lines[bad.line_number - 1]) == :bad(bad.mistake)
    }

    line_number = index + 1
    match read_line(line) {
      :blank => {}
      :operation(operation) => listing.entries.push(Entry { line_number, operation })
      :centering(vector) => listing.centering_lines.push(CenteringLine { line_number, vector })
      :bad(mistake) => listing.bad_lines.push(BadLine { line_number, mistake })
    }
  }

  listing
}

spec fn has_line(listing: Listing, line_number: Int, line: Line) -> Bool {
  match line {
    :blank => true
    :operation(operation) => any entry in listing.entries {
      entry.line_number == line_number and entry.operation == operation
    }
    :centering(vector) => any kept in listing.centering_lines {
      kept.line_number == line_number and kept.vector == vector
    }
    :bad(mistake) => any bad in listing.bad_lines {
      bad.line_number == line_number and bad.mistake == mistake
    }
  }
}

// A centering line's number is no other line's.
pub spec fn has_distinct_numbers(listing: Listing) -> Bool {
  listing.centering_lines.all_distinct(line => line.line_number)
    and every line in listing.centering_lines {
      every entry in listing.entries { entry.line_number != line.line_number }
    }
}

spec fn is_in_order(listing: Listing) -> Bool {
  Listing { entries, centering_lines, bad_lines } = listing
  (every i in 1..entries.size { entries[i - 1].line_number < entries[i].line_number })
    and (every i in 1..centering_lines.size {
      centering_lines[i - 1].line_number < centering_lines[i].line_number
    })
    and every i in 1..bad_lines.size { bad_lines[i - 1].line_number < bad_lines[i].line_number }
}

// A comment may be in any encoding. A lone CR ends a line too, or a comment would hide the rest.
pub fn text_of(contents: [u8]) -> Text {
  contents.utf8_lossy().trim_prefix("\u{feff}").replace("\r\n", "\n").replace("\r", "\n")
}

pub fn read_line(line: Str) -> Line {
  // A line is only passed over if there's nothing but white space before its comment.
  claim if result is :blank { line.cut('#').0.is_blank() }

  (content, _comment) = line.cut('#')
  read_content(content) catch mistake { :bad(mistake) }
}

fn read_content(content: Str) -> Line {
  if content.trim().strip_prefix("centering") is some(vector) {
    :centering(notation.parse_vector(vector))
  } else if content.is_blank() {
    :blank
  } else {
    :operation(notation.parse_operation(content))
  }
}
