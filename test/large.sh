#!/bin/sh
# Gives the built program, $PROGRAM, lists that are far larger than any space group's 192 operations.
set -eu

# Prints each of the cube's 48 rotations and reflections with each translation made of the arguments.
cubic_operations() {
  for axes in 'x y z' 'x z y' 'y x z' 'y z x' 'z x y' 'z y x'; do
    echo "$axes" | {
      read -r a b c
      for i in "$@"; do for j in "$@"; do for k in "$@"; do
        for p in + -; do for q in + -; do for r in + -; do
          echo "$p$a+$i/12,$q$b+$j/12,$r$c+$k/12"
        done; done; done
      done; done; done
    }
  done
}

mkdir lists
cubic_operations 0 3 6 9 > lists/a.sym
sed '$d' lists/a.sym > lists/b.sym

cubic_operations 0 > lists/c.sym
for i in $(seq 12); do for j in $(seq 12); do for k in $(seq 12); do
  echo "centering $i/12,$j/12,$k/12"
done; done; done >> lists/c.sym

code=0
"$PROGRAM" --once lists > out || code=$?
test $code = 1
diff - out <<'END'
a.sym: closed group (3,072 operations, 0 centering vectors)
b.sym: 1 problem
  missing: -z+3/4,-y+3/4,-x+3/4  # line 3055, then line 2
  fix: add -z+3/4,-y+3/4,-x+3/4
c.sym: closed group (48 operations, 1,727 centering vectors)
END
