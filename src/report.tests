// The problems in a report, and how they're worded. fixes.tests has the fixes that follow them.
import ./helpers { completed_contents, fd3m, printed, problems_in }

test "a group takes one line" {
  expect printed("c:1/2,1/2,0 x,y,z -x,y,-z")
    == "a.sym: closed group (2 operations, 1 centering vector)\n"
}

test "problems are named by their lines, and either of two duplicates may be what's missing" {
  slip = each("-x+1/2,-y+1/2,z", "1/2-x,-1/2-y,z")
  expect printed("#Cmm2 c:1/2,1/2,0 x,y,z -x,-y,z x,-y,z {slip}") == """
    a.sym: 2 problems
      duplicates: line 4 (-x,-y,z) = line 6 (-x+1/2,-y+1/2,z)
      missing: -x,y,z  # line 5, then line 4
      fix: change line 4 to -x,y,z
      or: change line 6 to -x+1/2,y+1/2,z

    """
}

test "a centered list that's written out in full gets its duplicates, and no fix" {
  lines = "x,y,z -x,-y,-z x,y+1/2,z+1/2 -x,-y+1/2,-z+1/2 x+1/2,y,z+1/2 -x+1/2,-y,-z+1/2"
    + " x+1/2,y+1/2,z -x+1/2,-y+1/2,-z c:0,1/2,1/2 c:1/2,0,1/2 c:1/2,1/2,0"
  expect printed(lines) == """
    a.sym: 2 problems
      duplicates: line 1 (x,y,z) = line 3 (x,y+1/2,z+1/2) = line 5 (x+1/2,y,z+1/2) = line 7 (x+1/2,y+1/2,z)
      duplicates: line 2 (-x,-y,-z) = line 4 (-x,-y+1/2,-z+1/2) = line 6 (-x+1/2,-y,-z+1/2) = line 8 (-x+1/2,-y+1/2,-z)

    """
}

test "lines are numbered alike however they end" {
  contents = "\u{feff}# P-1, a = 5.4 Å\r\nx,y,z\r\r\n-x,-y,-z # the inversion\r-x+1,-y,-z\n"
  expect check(contents).text_for("a.sym") == """
    a.sym: 1 problem
      duplicates: line 4 (-x,-y,-z) = line 5 (-x,-y,-z)
      fix: delete line 4
      or: delete line 5

    """
}

test "a product says which line is applied first" {
  expect problems_in("x,y,z y,x,z -x,y,z")
    == ["missing: y,-x,z  # line 3, then line 2", "missing: -y,x,z  # line 2, then line 3"]
}

test "lists that lack no product and aren't groups are each explained" {
  expect problems_in(each("", "#soon ", "c:1/2,1/2,1/2"))
    == ["no operations are listed, not even x,y,z"]
  expect problems_in("x,y,0")
    == ["line 1: this isn't a symmetry operation, since its determinant isn't 1 or -1"]
  expect problems_in("c:2/3,1/3,1/3 x,y,z")
    == ["missing: centering 1/3,2/3,2/3  # a sum of listed centering vectors"]
  expect problems_in("c:1/2,1/2,0 x,y,z x,z,y")
    == ["line 3: turns the centering vector 1/2,1/2,0 into 1/2,0,1/2, which isn't one"]
}

test "a list with no operations has no fix" {
  expect check(each("# to do\n\n", "centering 1/2,1/2,1/2\n")).text_for("a.sym")
    == "a.sym: 1 problem\n  no operations are listed, not even x,y,z\n"
}

test "each operation that doesn't suit the centering is named" {
  expect printed("c:1/2,1/2,0 x,y,z z,x,y y,z,x") == """
    a.sym: 2 problems
      line 3: turns the centering vector 1/2,1/2,0 into 0,1/2,1/2, which isn't one
      line 4: turns the centering vector 1/2,1/2,0 into 1/2,0,1/2, which isn't one
      fix: delete line 1

    """
}

test "each line that's refused is told why, and one that keeps SHELX's SYMM is refused" {
  contents = "x,y,z\nx,y\ncentering x,0,0\nx+1000001y,y,z\nSYMM -X, 0.5+Y, 0.5-Z\n"
  expect check(contents).text_for("a.sym") == """
    a.sym: 4 problems
      line 2: expected three components with commas between them, as in -y,x-y,z+1/3
      line 3: a centering vector can't have x, y or z in it
      line 4: a number is too large
      line 5: expected x, y, z or a fraction, joined by + or -, as in x-y+1/3

    """
}

test "a list with bad lines isn't checked further" {
  expect problems_in("-y,x,z x+0.5.0,y,z x,y,z+1/8") == [
    "line 2: expected x, y, z or a fraction, joined by + or -, as in x-y+1/3",
    "line 3: a translation has to be a whole number of twelfths",
  ]
}

const never_repeats = "can't be in any group, since repeating it never gives x,y,z"

test "lines that can't be in a group come first, and no product is named with them" {
  expect printed("x,y,z x+1000000y,y+1000000z,z x+y,y,z x,y,z+1") == """
    a.sym: 3 problems
      line 2: {never_repeats}
      line 3: {never_repeats}
      duplicates: line 1 (x,y,z) = line 4 (x,y,z)

    """
}

test "two lines that can't be in one group are named as a pair" {
  expect printed("x,y,z -x,-y,z -y,x,z -y,x-y,z x-y,x,z") == """
    a.sym: 1 problem
      lines 3 and 4: can't be in one group, since repeating their product never gives x,y,z

    """
}

test "a large coefficient doesn't keep a line out of a group" {
  expect printed("x,y,z -x+1000000y,y,z")
    == "a.sym: closed group (2 operations, 0 centering vectors)\n"
}

test "lines that can't be in a group don't hide a problem with the centering" {
  expect problems_in("c:1/3,0,0 x+y,y,z") == [
    "line 2: {never_repeats}",
    "missing: centering 2/3,0,0  # a sum of listed centering vectors",
  ]
  expect problems_in("c:1/2,1/2,0 x+y,y,z") == [
    "line 2: {never_repeats}",
    "line 2: turns the centering vector 1/2,1/2,0 into 0,1/2,0, which isn't one",
  ]
}

fn completed(generators: Str) -> Report { check(completed_contents(generators)) }

// The generators and the orders are those of the International Tables.
test "following the advice builds known space groups" {
  ia3d = "-x+1/2,-y,z+1/2 z,x,y y+3/4,x+1/4,-z+1/4 -x,-y,-z"
  r3c = "-y,x-y,z y,x,-z+1/2 -x,-y,-z"
  p6122 = "x-y,x,z+1/6 y,x,-z+1/3"
  expect completed(fd3m) == :group(192, 0)
  expect completed("{fd3m} c:0,1/2,1/2 c:1/2,0,1/2") == :group(48, 3)
  expect completed("{ia3d} c:1/2,1/2,1/2") == :group(48, 1)
  expect completed("{r3c} c:2/3,1/3,1/3") == :group(12, 2)
  expect completed(p6122) == :group(12, 0)
}

test "no contents cause a panic" (contents: List<u8>) { _ = check(contents) }
