#!/bin/sh
# Gives the built program, $PROGRAM, lists that are far larger than any space group's 192 operations.
set -eu

cubic_operations() { python3 "$(dirname "$0")/cubic.py" "$@"; }

mkdir lists
cubic_operations 0 3 6 9 > lists/a.sym
sed '$d' lists/a.sym > lists/b.sym

cubic_operations 0 > lists/c.sym
for i in $(seq 12); do for j in $(seq 12); do for k in $(seq 12); do
  echo "centering $i/12,$j/12,$k/12"
done; done; done >> lists/c.sym

code=0
"$PROGRAM" --once lists > out || code=$?
test $code = 1
diff - out <<'END'
a.sym: closed group (3,072 operations, 0 centering vectors)
b.sym: 1 problem
  missing: -z+3/4,-y+3/4,-x+3/4  # line 3055, then line 2
  fix: add -z+3/4,-y+3/4,-x+3/4
c.sym: closed group (48 operations, 1,727 centering vectors)
END

# Each of these has one slip. Checking the list again for every line would take many minutes.
mkdir slips
sed '3000s/.*/-z+1\/12,y,x/' lists/a.sym > slips/a.sym
sed '3000s/.*/x+y,y,z/' lists/a.sym > slips/b.sym
sed '50d; $d' lists/c.sym > slips/c.sym
{ sed '$d' lists/a.sym; yes 'centering 0,0,0' | head -n 3000; } > slips/d.sym

code=0
timeout 60 "$PROGRAM" --once slips > out || code=$?
test $code = 1
test "$(grep -c '^  or: change line [0-9]* to -z+3/4,-y+3/4,-x+3/4$' out)" = 2999
grep -v -e '^  missing:' -e '^  or: change' out > summary
diff - summary <<'END'
a.sym: 5,631 problems
  fix: change line 3000 to -z+3/4,-y+1/4,-x+1/2
b.sym: 1 problem
  line 3000: can't be in any group, since repeating it never gives x,y,z
  fix: change line 3000 to -z+3/4,-y+1/4,-x+1/2
c.sym: 1 problem
  fix: add centering 1/12,1/12,1/6
d.sym: 1 problem
  fix: change line 3072 to -z+3/4,-y+3/4,-x+3/4
  or: add -z+3/4,-y+3/4,-x+3/4
END

# The same lists get the same reports in decimals, and a decimal may have millions of places.
mkdir decimals
for name in a b c; do
  sed -E 's|\b0/12|0.|g; s|\b3/12|.25|g; s|\b6/12|0.5|g; s|\b9/12|0.75000|g; s|12/12|1.0|g' \
    "lists/$name.sym" > "decimals/$name.sym"
done
zeros() { head -c 10000000 /dev/zero | tr '\0' 0; }
{ echo x,y,z; printf '%s' -x,-y,z+0.5; zeros; echo; } > decimals/d.sym
{ echo x,y,z; printf '%s' -x,-y,z+0.5; zeros; echo 1; } > decimals/e.sym

code=0
timeout 60 "$PROGRAM" --once decimals > out || code=$?
test $code = 1
diff - out <<'END'
a.sym: closed group (3,072 operations, 0 centering vectors)
b.sym: 1 problem
  missing: -z+3/4,-y+3/4,-x+3/4  # line 3055, then line 2
  fix: add -z+3/4,-y+3/4,-x+3/4
c.sym: closed group (48 operations, 1,727 centering vectors)
d.sym: closed group (2 operations, 0 centering vectors)
e.sym: 1 problem
  line 2: a translation has to be a whole number of twelfths
END
