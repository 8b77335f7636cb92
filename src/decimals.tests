// Whole reports on lists whose translations are typed as decimals.
import ./helpers { printed }
import ./report { check }

test "operations can be pasted as SHELX prints them" {
  p21c = "X, Y, Z\n-X, 0.5+Y, 0.5-Z\n-X, -Y, -Z\nX, -0.5-Y, -0.5+Z\n"
  expect check(p21c).text_for("p21c.sym")
    == "p21c.sym: closed group (4 operations, 0 centering vectors)\n"
}

test "a list may mix decimals and fractions" {
  i41 = """
    centering 0.5,.5,0.50000
    x,y,z
    -x+0.5,-y+1/2,z+.5
    -y,x+0.50,z+0.25
    y+0.5,-x,z+0.75000

    """
  expect check(i41).text_for("i41.sym")
    == "i41.sym: closed group (4 operations, 1 centering vector)\n"
}

test "duplicates that were typed as decimals are reported as fractions" {
  c2 = "centering 1/2, 0.5, 0.0\nx+0.,y+1.,z-2.000\n-x,y,-z\n-x+1.5,y-.5,-z\n"
  expect check(c2).text_for("c2.sym") == """
    c2.sym: 1 problem
      duplicates: line 3 (-x,y,-z) = line 4 (-x+1/2,y+1/2,-z)
      fix: change line 1 to x+1/2,y+1/2,z
      or: delete line 3
      or: delete line 4

    """
}

test "what's missing from a list of decimals is named as a fraction" {
  p41 = "x,y,z\n-x,-y,z+0.5\n-y,x,z-0.75\n"
  expect check(p41).text_for("p41.sym") == """
    p41.sym: 1 problem
      missing: y,-x,z+3/4  # line 3, then line 2
      fix: add y,-x,z+3/4
      or: delete line 3

    """
}

test "centering lines may have decimals, and a decimal may be of any width" {
  f = "centering 0.0,0.5,0.5\ncentering 0.5,0.0,0.5\nx,y,z\n"
  expect check(f).text_for("f.sym") == """
    f.sym: 1 problem
      missing: centering 1/2,1/2,0  # a sum of listed centering vectors
      fix: add centering 1/2,1/2,0
      or: delete line 1
      or: delete line 2

    """
  wide = "x,y,z  # from version 2.1\n-x,y+0.5000000000000000000000000000000000000000,-z\n"
  expect check(wide).text_for("wide.sym")
    == "wide.sym: closed group (2 operations, 0 centering vectors)\n"
}

test "each line with a misplaced point is pointed out" {
  points = """
    x,y,z
    -x,y+0.5,-z
    -1.0x,y,z
    x+1.0/2,y,z
    x+1/2.0,y,z
    x+0.5.0,y,z
    x+.,y,z
    x+0. 5,y,z
    0.5+x+1/4,y,z

    """
  expect check(points).text_for("points.sym") == """
    points.sym: 7 problems
      line 3: expected x, y, z or a fraction, joined by + or -, as in x-y+1/3
      line 4: expected x, y, z or a fraction, joined by + or -, as in x-y+1/3
      line 5: expected x, y, z or a fraction, joined by + or -, as in x-y+1/3
      line 6: expected x, y, z or a fraction, joined by + or -, as in x-y+1/3
      line 7: expected x, y, z or a fraction, joined by + or -, as in x-y+1/3
      line 8: expected x, y, z or a fraction, joined by + or -, as in x-y+1/3
      line 9: a component can have x, y, z and a translation only once each

    """
}

test "each line with a rounded decimal is pointed out, and there's no fix" {
  expect printed("x,y,z -Y,X-Y,0.33333+Z -X+Y,-X,0.66667+Z") == """
    a.sym: 2 problems
      line 2: a translation has to be a whole number of twelfths
      line 3: a translation has to be a whole number of twelfths

    """
}
