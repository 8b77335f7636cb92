// These tests go through whole reports, since that's where a fix is defined.
import ./helpers { completed_contents, fd3m, fixes_for, printed }
import ./notation { operation_text, parse_operation }
import ./report

test "a mistyped translation is mended with fractions, however the list was typed" {
  fractions = "x,y,z -x+1/2,-y,z+1/2 -x,y+1/2,-z x+1/2,-y+1/2,-z+1/2 -x,-y,-z"
    + " x+1/2,y,-z x,-y+1/2,z -x+1/2,y+1/2,z+1/2"
  decimals = "X,Y,Z 0.5-X,-Y,0.5+Z -X,0.5+Y,-Z 0.5+X,0.5-Y,0.5-Z -X,-Y,-Z"
    + " 0.5+X,Y,-Z X,0.5-Y,Z 0.5-X,0.5+Y,0.5+Z"
  expect printed("#Pnma {each(fractions, decimals)}") == """
    a.sym: 7 problems
      missing: x+1/2,y,-z+1/2  # line 6, then line 3
      missing: -x,-y,-z+1/2  # line 7, then line 3
      missing: -x+1/2,y+1/2,z  # line 7, then line 4
      missing: x,-y+1/2,z+1/2  # line 7, then line 5
      missing: -x+1/2,-y,z  # line 7, then line 6
      missing: x+1/2,-y+1/2,-z  # line 8, then line 7
      missing: -x,y+1/2,-z+1/2  # line 9, then line 7
      fix: change line 7 to x+1/2,y,-z+1/2

    """
}

test "a list may be mended by adding a line, or by deleting one" {
  expect printed("x,y,z -x,-y,z -x,y,-z") == """
    a.sym: 1 problem
      missing: x,-y,-z  # line 3, then line 2
      fix: add x,-y,-z
      or: delete line 2
      or: delete line 3

    """

  expect printed("x,y,z -x,-y,-z 1-x,-y,-z") == """
    a.sym: 1 problem
      duplicates: line 2 (-x,-y,-z) = line 3 (-x,-y,-z)
      fix: delete line 2
      or: delete line 3

    """
}

test "a wrong sign is mended, though no product is named" {
  expect printed("x,y,z -y,x+y,z+1/3 -x+y,-x,z+2/3") == """
    a.sym: 1 problem
      lines 2 and 3: can't be in one group, since repeating their product never gives x,y,z
      fix: change line 2 to -y,x-y,z+1/3

    """

  expect printed("x,y,z -y,x-y,z+2/3 -x+y,x,z+1/3") == """
    a.sym: 1 problem
      line 3: can't be in any group, since repeating it never gives x,y,z
      fix: change line 3 to -x+y,-x,z+1/3

    """
}

test "a missing centering sum is mended by adding, changing or deleting a centering line" {
  expect printed("c:0,1/2,1/2 c:1/2,0,1/2 x,y,z") == """
    a.sym: 1 problem
      missing: centering 1/2,1/2,0  # a sum of listed centering vectors
      fix: add centering 1/2,1/2,0
      or: delete line 1
      or: delete line 2

    """

  expect printed("c:2/3,1/3,1/3 c:1/3,2/3,1/3 x,y,z -y,x-y,z -x+y,-x,z") == """
    a.sym: 3 problems
      missing: centering 1/3,2/3,2/3  # a sum of listed centering vectors
      missing: centering 0,0,2/3  # a sum of listed centering vectors
      missing: centering 2/3,1/3,2/3  # a sum of listed centering vectors
      fix: change line 1 to centering 2/3,1/3,2/3
      or: change line 2 to centering 1/3,2/3,2/3

    """
}

test "a list that no single line mends has no fixes, and nor has one with a bad line" {
  expect printed("-y,x,z") == """
    a.sym: 1 problem
      missing: -x,-y,z  # line 1, then line 1

    """

  expect printed("x,y,z -x,-y,z -x,y,-z x,-x,-z x+y,y,z") == """
    a.sym: 1 problem
      line 4: this isn't a symmetry operation, since its determinant isn't 1 or -1

    """
}

test "a fix may depend on the centering" {
  expect printed("c:1/2,1/2,0 x,y,z -x,y,-z x+1/2,y+1/2,z -x+1/2,y+1/2,-z") == """
    a.sym: 2 problems
      duplicates: line 2 (x,y,z) = line 4 (x+1/2,y+1/2,z)
      duplicates: line 3 (-x,y,-z) = line 5 (-x+1/2,y+1/2,-z)
      fix: delete line 1

    """

  expect printed("c:1/2,1/2,1/2 x,y,z -x+1/2,-y+1/2,z+1/2 -y,x+1/2,z+1/4 y+1/2,x,z+3/4") == """
    a.sym: 4 problems
      missing: y+1/2,-x,z+3/4  # line 4, then line 3
      missing: -y,-x+1/2,z+1/4  # line 5, then line 3
      missing: -x,y,z  # line 5, then line 4
      missing: x,-y,z  # line 4, then line 5
      fix: change line 4 to -y,-x+1/2,z+1/4
      or: change line 5 to y+1/2,-x,z+3/4

    """
}

test "a centering line may become an operation, which takes its smallest translation" {
  expect fixes_for("c:1/2,1/2,0 x,y,z -x+1/2,-y+1/2,z x,-y,z c:0,0,0") == [
    "change line 1 to -x+1/2,y+1/2,z",
    "change line 5 to -x,y,z",
    "add -x+1/2,y+1/2,z",
    "delete line 3",
    "delete line 4",
  ]

  expect fixes_for("x,y,z c:1/2,0,0 -x,y,z x,-y,z")
    == ["change line 2 to -x,-y,z", "add -x,-y,z", "delete line 3", "delete line 4"]
}

test "a line with 0,0,0 may be changed to whatever can be added" {
  expect printed("c:0,0,0 x,y,z -y,x-y,z") == """
    a.sym: 1 problem
      missing: -x+y,-x,z  # line 3, then line 3
      fix: change line 1 to -x+y,-x,z
      or: add -x+y,-x,z
      or: delete line 3

    """
}

test "an operation may become a centering line, and so may each copy of a repeated vector" {
  expect fixes_for("x,y,z c:1/3,0,0 -x,-y,-z c:4/3,0,0") == [
    "change line 2 to centering 2/3,0,0",
    "change line 3 to centering 2/3,0,0",
    "change line 4 to centering 2/3,0,0",
    "add centering 2/3,0,0",
  ]
}

test "a line that would complete the group isn't offered unless it would be named as missing" {
  expect fixes_for("x,y,z x,y,z") == ["delete line 1", "delete line 2"]
  expect fixes_for(each("", "c:1/3,0,0", "x+y,y,z", "-y,x,z")).is_empty()
}

test "a product that's too large to be read back isn't offered" {
  expect fixes_for("x,y,z -y+500000z,x-y-500000z,z")
    == ["add -x+y+1000000z,-x+500000z,z", "delete line 2"]
  expect fixes_for("x,y,z -y+500001z,x-y-500000z,z") == ["delete line 2"]
}

test "a product that's too large to be read back is still named as missing" {
  expect printed("x,y,z y+1001z,z,x-1001y") == """
    a.sym: 1 problem
      missing: 1001x-1002001y+z,x-1001y,y  # line 2, then line 2
      fix: delete line 2

    """
}

test "a line that can't be in a group and doesn't suit the centering may be deleted" {
  expect printed("c:1/2,1/2,0 x,y,z x+y,y,z") == """
    a.sym: 2 problems
      line 3: can't be in any group, since repeating it never gives x,y,z
      line 3: turns the centering vector 1/2,1/2,0 into 0,1/2,0, which isn't one
      fix: delete line 3

    """
}

test "a fix is found where the operations don't suit the centering until it's made" {
  expect fixes_for("c:1/2,1/2,0 x,y,z z,x,y y,z,x x,y+1/2,z+1/2 z,x+1/2,y+1/2 y,z+1/2,x+1/4")
    == ["change line 7 to y,z+1/2,x+1/2"]
  expect fixes_for("c:1/2,1/2,0 x,y,z x,z,y") == ["delete line 1", "delete line 3"]
}

test "whichever line of Fd-3m is off by 1/4, the one fix is to put it back" {
  lines = completed_contents(fd3m).lines().map(line => copy line.cut('#').0.trim())
  for at, line in lines {
    var operation: Operation = parse_operation(line)
    operation.translation.z = (operation.translation.z + 3) % 12
    var mistyped = copy lines
    mistyped[at] = operation_text(operation)
    expect report.check(mistyped.join("\n")) is :problems(_, offers)
      and offers == ["change line {at + 1} to {line}"]
  }
}

// I4_1/a, without its centering line.
const scheelite = "x,y,z -x+1/2,-y,z+1/2 -y+3/4,x+1/4,z+1/4 y+3/4,-x+3/4,z+3/4"
  + " -x,-y,-z x+1/2,y,-z+1/2 y+1/4,-x+3/4,-z+3/4 -y+1/4,x+1/4,-z+1/4"

test "a forgotten centering line is added" {
  expect printed(scheelite) == """
    a.sym: 8 problems
      missing: y+3/4,-x+1/4,-z+1/4  # line 5, then line 3
      missing: -y+3/4,x+3/4,-z+3/4  # line 6, then line 3
      missing: x,y+1/2,-z  # line 7, then line 3
      missing: -x+1/2,-y+1/2,-z+1/2  # line 8, then line 3
      missing: -y+1/4,x+3/4,z+3/4  # line 5, then line 7
      missing: y+1/4,-x+1/4,z+1/4  # line 6, then line 7
      missing: -x,-y+1/2,z  # line 7, then line 7
      missing: x+1/2,y+1/2,z+1/2  # line 8, then line 7
      fix: add centering 1/2,1/2,1/2

    """
}

test "a mistyped centering line is changed" {
  expect printed("c:1/2,1/2,0 {scheelite}") == """
    a.sym: 8 problems
      missing: y+3/4,-x+1/4,-z+1/4  # line 6, then line 4
      missing: -y+3/4,x+3/4,-z+3/4  # line 7, then line 4
      missing: x,y+1/2,-z  # line 8, then line 4
      missing: -x+1/2,-y+1/2,-z+1/2  # line 9, then line 4
      missing: -y+1/4,x+3/4,z+3/4  # line 6, then line 8
      missing: y+1/4,-x+1/4,z+1/4  # line 7, then line 8
      missing: -x,-y+1/2,z  # line 8, then line 8
      missing: x+1/2,y+1/2,z+1/2  # line 9, then line 8
      fix: change line 1 to centering 1/2,1/2,1/2

    """

  expect printed("c:1/2,1/2,1/3 {scheelite}") == """
    a.sym: 1 problem
      missing: centering 0,0,2/3  # a sum of listed centering vectors
      fix: change line 1 to centering 1/2,1/2,1/2

    """
}

test "a centering line that was typed as an operation is changed" {
  expect printed("{scheelite} x+1/2,y+1/2,z+1/2") == """
    a.sym: 7 problems
      missing: -x,-y+1/2,z  # line 9, then line 2
      missing: y+3/4,-x+1/4,-z+1/4  # line 5, then line 3
      missing: -y+3/4,x+3/4,-z+3/4  # line 6, then line 3
      missing: x,y+1/2,-z  # line 7, then line 3
      missing: -x+1/2,-y+1/2,-z+1/2  # line 8, then line 3
      missing: -y+1/4,x+3/4,z+3/4  # line 9, then line 3
      missing: y+1/4,-x+1/4,z+1/4  # line 9, then line 4
      fix: change line 1 to centering 1/2,1/2,1/2
      or: change line 9 to centering 1/2,1/2,1/2

    """
}

test "each face's centering may be added, after the changes" {
  expect printed("x,y,z -x,y,-z -x,-y,-z x,-y+0.5,z+0.5") == """
    a.sym: 3 problems
      missing: x,-y,z  # line 3, then line 2
      missing: -x,-y+1/2,-z+1/2  # line 4, then line 2
      missing: -x,y+1/2,-z+1/2  # line 4, then line 3
      fix: change line 2 to -x,y+1/2,-z+1/2
      or: change line 3 to -x,-y+1/2,-z+1/2
      or: change line 4 to x,-y,z
      or: add centering 0,1/2,1/2

    """

  expect printed("x,y,z -x+1/2,-y,z+1/2 -x,y,-z x,-y,-z") == """
    a.sym: 3 problems
      missing: x+1/2,-y,-z+1/2  # line 3, then line 2
      missing: -x+1/2,y,-z+1/2  # line 4, then line 2
      missing: -x,-y,z  # line 4, then line 3
      fix: change line 2 to -x,-y,z
      or: change line 3 to -x+1/2,y,-z+1/2
      or: change line 4 to x+1/2,-y,-z+1/2
      or: add centering 1/2,0,1/2

    """

  expect printed("x,y,z -x,-y,z -x,y,-z x+1/2,-y+1/2,-z") == """
    a.sym: 3 problems
      missing: x,-y,-z  # line 3, then line 2
      missing: -x+1/2,y+1/2,-z  # line 4, then line 2
      missing: -x+1/2,-y+1/2,z  # line 4, then line 3
      fix: change line 2 to -x+1/2,-y+1/2,z
      or: change line 3 to -x+1/2,y+1/2,-z
      or: change line 4 to x,-y,-z
      or: add centering 1/2,1/2,0

    """
}

test "no centering is offered unless it leaves a group" {
  expect printed("x,y,z -x,y+1/4,-z") == """
    a.sym: 1 problem
      missing: x,y+1/2,z  # line 2, then line 2
      fix: delete line 2

    """

  expect printed("x,y,z -x,-y,z -x,y,-z x,-y,-z+1/2") == """
    a.sym: 3 problems
      missing: x,-y,-z  # line 3, then line 2
      missing: -x,y,-z+1/2  # line 4, then line 2
      missing: -x,-y,z+1/2  # line 4, then line 3
      fix: change line 2 to -x,-y,z+1/2
      or: change line 3 to -x,y,-z+1/2
      or: change line 4 to x,-y,-z

    """
}

test "no centering is offered for a line that can be deleted, or beside another add" {
  expect printed("c:1/2,1/3,0 x,y,z -x,y,-z") == """
    a.sym: 1 problem
      missing: centering 0,2/3,0  # a sum of listed centering vectors
      fix: delete line 1

    """

  expect printed("x+1/2,y+1/2,z") == """
    a.sym: 1 problem
      missing: x,y,z  # line 1, then line 1
      fix: add x,y,z

    """
}

test "if two centering lines each mend a list, both are offered" {
  expect printed("x,y,z x+1/2,y+1/2,z x+1/4,-y,z+1/4 x+3/4,-y+1/2,z+1/4") == """
    a.sym: 2 problems
      missing: x+1/2,y,z+1/2  # line 3, then line 3
      missing: x,y+1/2,z+1/2  # line 4, then line 3
      fix: add centering 0,1/2,1/2
      or: add centering 1/2,0,1/2

    """
}

test "a line may be changed to a centering line though an operation could be added" {
  expect fixes_for("x,y,z x+1/4,-y,z+1/4 x+1/2,y,z+1/2") == [
    "change line 1 to centering 1/2,0,1/2",
    "change line 3 to centering 1/2,0,1/2",
    "add x+3/4,-y,z+3/4",
    "delete line 2",
  ]
}
