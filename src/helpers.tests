import ./lattice { Centering }
import ./notation { parse_operation, parse_vector }
import ./operations { Symmetry }

pub fn centering_of(vectors: [Str]) -> Centering {
  Centering(vectors.map(text => parse_vector(text)))
}

// The operations have spaces between them.
pub fn operations_of(text: Str) -> List<Symmetry> {
  text.words().map(word => parse_operation(word))
}
