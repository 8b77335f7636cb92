// Reads a file's lines into operations and centering vectors.
import ./notation { Mistake }
import ./operations { Symmetry }
import ./translations { Translation }

pub data Entry { line_number: Int, operation: Symmetry }
pub data BadLine { line_number: Int, mistake: Mistake }

pub data Listing {
  entries: List<Entry> = [],
  centering_vectors: List<Translation> = [],
  bad_lines: List<BadLine> = [],
}

pub fn parse(contents: [u8]) -> Listing {
  // A comment may be in any encoding. A lone CR ends a line too, or a comment would hide the rest.
  text = contents.utf8_lossy().replace("\r\n", "\n").replace("\r", "\n")
  var listing = Listing {}
  for index, line in text.trim_prefix("\u{feff}").lines() {
    line_number = index + 1
    listing.add_line(line_number, line) catch mistake {
      listing.bad_lines.push(BadLine { line_number, mistake })
    }
  }

  listing
}

fn Listing.add_line(edit self, line_number: Int, line: Str) {
  (content, _comment) = line.cut('#')
  if content.trim().strip_prefix("centering") is some(vector) {
    @centering_vectors.push(notation.parse_vector(vector))
  } else if not content.is_blank() {
    @entries.push(Entry { line_number, operation: notation.parse_operation(content) })
  }
}
