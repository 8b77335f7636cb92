// What keeps a list of operations from being a group. Operations are named by their positions.
import ./lattice { Centering }
import ./operations { Operation, Symmetry }
import ./translations { is_whole_cells }

// The matrices match, and the translations differ by a centering vector, modulo whole cells.
pub spec fn are_alike(centering: Centering, a: Operation, b: Operation) -> Bool {
  (s, t) = (a.translation, b.translation)
  a.matrix == b.matrix and any c in centering.vectors {
    is_whole_cells(s.x - t.x - c.x, s.y - t.y - c.y, s.z - t.z - c.z)
  }
}

// A key that operations share if they're the same up to centering.
fn class_of(centering: Centering, operation: Operation) -> Operation {
  Operation { ..operation, translation: centering.representative(operation.translation) }
}

proof fn classes_match(centering: Centering, a: Operation, b: Operation) {
  claim (class_of(centering, a) == class_of(centering, b)) == are_alike(centering, a, b)

  lattice.representatives_match(centering, a.translation, b.translation)
}

// Returns each group of two or more operations that duplicate one another.
pub fn find_duplicates(centering: Centering, listed: [Symmetry]) -> List<List<Size>> {
  claim every group in result {
    group.size >= 2 and every at in group { at < listed.size }
  }

  claim every i in 0..listed.size {
    every j in 0..i {
      are_alike(centering, listed[i], listed[j])
        == any group in result { group.has(i) and group.has(j) }
    }
  }

  positions: List<Size> = List.filled_by(listed.size, at => at)
  classes = positions.group_by(at => class_of(centering, listed[at]))
  prove every a in listed {
    every b in listed {
      (class_of(centering, a) == class_of(centering, b)) == are_alike(centering, a, b)
    }
  } by {
    classes_match(centering, a, b)
  }

  groups = classes.values().filter(group => group.size >= 2)
  prove every i in 0..listed.size {
    every j in 0..i {
      if are_alike(centering, listed[i], listed[j]) {
        any group in groups { group.has(i) and group.has(j) }
      }
    }
  } by {
    prove positions[i] == i and positions[j] == j
    spec class = class_of(centering, listed[i])
    prove classes.has(class)
    spec group = classes[class]
    prove group.has(i) and group.has(j)
    prove group.size >= 2
    prove classes.values().has(group)
    prove groups.has(group)
  }

  groups
}
