#!/bin/sh
# Gives the built program, $PROGRAM, files that need more memory than it may use.
set -eu

mkdir lists

# This list lacks nearly all of its million products. It has threefold axes, since no products are
# named for a list with shears.
for i in $(seq 1000); do echo "-y+${i}z,x-y,z"; done > lists/a.sym
truncate -s 256M lists/b.sym
printf 'x,y,z\n' > lists/c.sym

code=0
STET_MEMORY=64M "$PROGRAM" --once lists > out 2> err || code=$?
test $code = 1
diff - out <<'END'
a.sym: 1 problem
  can't be checked: it needs more memory than there is
b.sym: 1 problem
  can't be checked: it needs more memory than there is
c.sym: closed group (1 operation, 0 centering vectors)
END
