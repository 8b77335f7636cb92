import ./notation
import ./operations { Operation }

fn problems_in(contents: Str) -> List<Text> {
  :problems(problems, _) = check(contents) else return []
  problems
}

test "a group takes one line" {
  expect check("centering 1/2,1/2,0\nx,y,z\n-x,y,-z\n").text_for("c2.sym")
    == "c2.sym: closed group (2 operations, 1 centering vector)\n"
}

test "duplicates and missing products are named by their lines" {
  contents = """
    # Cmm2
    centering 1/2,1/2,0
    x,y,z
    -x,-y,z
    x,-y,z
    1/2-x,-1/2-y,z
    """
  expect check(contents).text_for("cmm2.sym") == """
    cmm2.sym: 2 problems
      duplicates: line 4 (-x,-y,z) = line 6 (-x+1/2,-y+1/2,z)
      missing: -x,y,z  # line 5, then line 4
      fix: change line 4 to -x,y,z
      or: change line 6 to -x+1/2,y+1/2,z

    """
}

test "a product says which line is applied first" {
  expect problems_in("x,y,z\ny,x,z\n-x,y,z")
    == ["missing: y,-x,z  # line 3, then line 2", "missing: -y,x,z  # line 2, then line 3"]
}

test "lists that lack no product and aren't groups are each explained" {
  expect problems_in(each("", "# soon\n", "centering 1/2,1/2,1/2"))
    == ["no operations are listed, not even x,y,z"]
  expect problems_in("x,y,0")
    == ["line 1: this isn't a symmetry operation, since its determinant isn't 1 or -1"]
  expect problems_in("centering 2/3,1/3,1/3\nx,y,z")
    == ["missing: centering 1/3,2/3,2/3  # a sum of listed centering vectors"]
  expect problems_in("centering 1/2,1/2,0\nx,y,z\nx,z,y")
    == ["line 3: turns the centering vector 1/2,1/2,0 into 1/2,0,1/2, which isn't one"]
}

test "a list with bad lines isn't checked further" {
  expect problems_in("-y,x,z\nx+0.5.0,y,z\nx,y,z+1/8") == [
    "line 2: expected x, y, z or a fraction, joined by + or -, as in x-y+1/3",
    "line 3: a translation has to be a whole number of twelfths",
  ]
}

test "operations can be pasted as SHELX prints them" {
  p21c = "X, Y, Z\n-X, 0.5+Y, 0.5-Z\n-X, -Y, -Z\nX, -0.5-Y, -0.5+Z\n"
  expect check(p21c).text_for("p21c.sym")
    == "p21c.sym: closed group (4 operations, 0 centering vectors)\n"
}

test "a list may mix decimals and fractions" {
  i41 = """
    centering 0.5,.5,0.50000
    x,y,z
    -x+0.5,-y+1/2,z+.5
    -y,x+0.50,z+0.25
    y+0.5,-x,z+0.75000

    """
  expect check(i41).text_for("i41.sym")
    == "i41.sym: closed group (4 operations, 1 centering vector)\n"
}

test "duplicates that were typed as decimals are reported as fractions" {
  c2 = "centering 1/2, 0.5, 0.0\nx+0.,y+1.,z-2.000\n-x,y,-z\n-x+1.5,y-.5,-z\n"
  expect check(c2).text_for("c2.sym") == """
    c2.sym: 1 problem
      duplicates: line 3 (-x,y,-z) = line 4 (-x+1/2,y+1/2,-z)
      fix: change line 1 to x+1/2,y+1/2,z
      or: delete line 3
      or: delete line 4

    """
}

test "what's missing from a list of decimals is named as a fraction" {
  p41 = "x,y,z\n-x,-y,z+0.5\n-y,x,z-0.75\n"
  expect check(p41).text_for("p41.sym") == """
    p41.sym: 1 problem
      missing: y,-x,z+3/4  # line 3, then line 2
      fix: add y,-x,z+3/4
      or: delete line 3

    """
}

test "a mistyped line of decimals is mended with fractions" {
  pnma = """
    X,Y,Z
    0.5-X,-Y,0.5+Z
    -X,0.5+Y,-Z
    0.5+X,0.5-Y,0.5-Z
    -X,-Y,-Z
    0.5+X,Y,-Z
    X,0.5-Y,Z
    0.5-X,0.5+Y,0.5+Z

    """
  expect check(pnma).text_for("pnma.sym") == """
    pnma.sym: 7 problems
      missing: x+1/2,y,-z+1/2  # line 5, then line 2
      missing: -x,-y,-z+1/2  # line 6, then line 2
      missing: -x+1/2,y+1/2,z  # line 6, then line 3
      missing: x,-y+1/2,z+1/2  # line 6, then line 4
      missing: -x+1/2,-y,z  # line 6, then line 5
      missing: x+1/2,-y+1/2,-z  # line 7, then line 6
      missing: -x,y+1/2,-z+1/2  # line 8, then line 6
      fix: change line 6 to x+1/2,y,-z+1/2

    """
}

test "centering lines may have decimals, and a decimal may be of any width" {
  f = "centering 0.0,0.5,0.5\ncentering 0.5,0.0,0.5\nx,y,z\n"
  expect check(f).text_for("f.sym") == """
    f.sym: 1 problem
      missing: centering 1/2,1/2,0  # a sum of listed centering vectors
      fix: add centering 1/2,1/2,0
      or: delete line 1
      or: delete line 2

    """
  wide = "x,y,z  # from version 2.1\n-x,y+0.5000000000000000000000000000000000000000,-z\n"
  expect check(wide).text_for("wide.sym")
    == "wide.sym: closed group (2 operations, 0 centering vectors)\n"
}

test "each line with a misplaced point is pointed out" {
  points = """
    x,y,z
    -x,y+0.5,-z
    -1.0x,y,z
    x+1.0/2,y,z
    x+1/2.0,y,z
    x+0.5.0,y,z
    x+.,y,z
    x+0. 5,y,z
    0.5+x+1/4,y,z

    """
  expect check(points).text_for("points.sym") == """
    points.sym: 7 problems
      line 3: expected x, y, z or a fraction, joined by + or -, as in x-y+1/3
      line 4: expected x, y, z or a fraction, joined by + or -, as in x-y+1/3
      line 5: expected x, y, z or a fraction, joined by + or -, as in x-y+1/3
      line 6: expected x, y, z or a fraction, joined by + or -, as in x-y+1/3
      line 7: expected x, y, z or a fraction, joined by + or -, as in x-y+1/3
      line 8: expected x, y, z or a fraction, joined by + or -, as in x-y+1/3
      line 9: a component can have x, y, z and a translation only once each

    """
}

const never_repeats = "can't be in any group, since repeating it never gives x,y,z"

test "lines that can't be in a group come first, and no product is named with them" {
  expect problems_in("x,y,z\nx+1000000y,y+1000000z,z\nx+y,y,z\nx,y,z+1") == [
    "line 2: {never_repeats}",
    "line 3: {never_repeats}",
    "duplicates: line 1 (x,y,z) = line 4 (x,y,z)",
  ]

  expect problems_in("x,y,z\n-x,-y,z\n-y,x,z\n-y,x-y,z\nx-y,x,z")
    == ["lines 3 and 4: can't be in one group, since repeating their product never gives x,y,z"]
  expect check("x,y,z\n-x+1000000y,y,z") == :group(2, 0)
}

test "they don't hide a problem with the centering" {
  expect problems_in("centering 1/3,0,0\nx+y,y,z") == [
    "line 2: {never_repeats}",
    "missing: centering 2/3,0,0  # a sum of listed centering vectors",
  ]
  expect problems_in("centering 1/2,1/2,0\nx+y,y,z") == [
    "line 2: {never_repeats}",
    "line 2: turns the centering vector 1/2,1/2,0 into 0,1/2,0, which isn't one",
  ]
}

// Pastes in whatever is named as missing, until nothing is.
fn completed_contents(generators: [Str]) -> Text {
  var contents = generators.join("\n")
  loop {
    additions = problems_in(contents).filter_map(problem => copy problem.strip_prefix("missing: "))
    if additions.is_empty() { return contents }
    contents += "\n" + additions.join("\n")
  }
}

fn completed(generators: [Str]) -> Report { check(completed_contents(generators)) }

const fd3m: List<Str> = ["-x+3/4,-y+1/4,z+1/2", "z,x,y", "y+3/4,x+1/4,-z+1/2", "-x,-y,-z"]

// The generators and the orders are those of the International Tables.
test "following the advice builds known space groups" {
  ia3d = ["-x+1/2,-y,z+1/2", "z,x,y", "y+3/4,x+1/4,-z+1/4", "-x,-y,-z"]
  r3c = ["-y,x-y,z", "y,x,-z+1/2", "-x,-y,-z"]
  p6122 = ["x-y,x,z+1/6", "y,x,-z+1/3"]
  expect completed(fd3m) == :group(192, 0)
  expect completed(fd3m + ["centering 0,1/2,1/2", "centering 1/2,0,1/2"]) == :group(48, 3)
  expect completed(ia3d + ["centering 1/2,1/2,1/2"]) == :group(48, 1)
  expect completed(r3c + ["centering 2/3,1/3,1/3"]) == :group(12, 2)
  expect completed(p6122) == :group(12, 0)
}

test "whichever line of Fd-3m is off by 1/4, the one fix is to put it back" {
  lines = completed_contents(fd3m).lines().map(line => copy line.cut('#').0.trim())
  for at, line in lines {
    var operation: Operation = notation.parse_operation(line)
    operation.translation.z = (operation.translation.z + 3) % 12
    var mistyped = copy lines
    mistyped[at] = operation_text(operation)
    expect check(mistyped.join("\n")) is :problems(_, offers)
      and offers == ["change line {at + 1} to {line}"]
  }
}

test "no contents cause a panic" (contents: List<u8>) { _ = check(contents) }
