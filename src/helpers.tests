import ./lattice { Centering }
import ./notation { parse_operation, parse_vector }
import ./operations { Symmetry }
import ./report

pub fn centering_of(vectors: [Str]) -> Centering {
  Centering(vectors.map(text => parse_vector(text)))
}

// The operations have spaces between them.
pub fn operations_of(text: Str) -> List<Symmetry> {
  text.words().map(word => parse_operation(word))
}

// A short way to write a list: the lines have spaces between them, and `c:` stands for
// `centering `.
fn contents_of(lines: Str) -> Text { lines.replace(" ", "\n").replace("c:", "centering ") }

pub fn printed(lines: Str) -> Text { report.check(contents_of(lines)).text_for("a.sym") }

pub fn problems_in(lines: Str) -> List<Text> {
  :problems(problems, _) = report.check(contents_of(lines)) else return []
  problems
}

pub fn fixes_for(lines: Str) -> List<Text> {
  :problems(_, offers) = report.check(contents_of(lines)) else return []
  offers
}

// The generators of Fd-3m, from the International Tables.
pub const fd3m = "-x+3/4,-y+1/4,z+1/2 z,x,y y+3/4,x+1/4,-z+1/2 -x,-y,-z"

// Pastes in whatever is named as missing, until nothing is.
pub fn completed_contents(generators: Str) -> Text {
  var contents = contents_of(generators)
  loop {
    :problems(problems, _) = report.check(contents) else return contents
    additions = problems.filter_map(problem => copy problem.strip_prefix("missing: "))
    if additions.is_empty() { return contents }
    contents += "\n" + additions.join("\n")
  }
}

// Returns every choice of some of the items, in their order. The first is the empty one.
pub fn subsets_of<T: Copy>(items: [T]) -> List<List<T>> {
  var subsets: List<List<T>> = [[]]
  for item in items { subsets += subsets.map(subset => subset + [item]) }
  subsets
}

expect subsets_of([1, 2, 3]) == [[], [1], [2], [1, 2], [3], [1, 3], [2, 3], [1, 2, 3]]
