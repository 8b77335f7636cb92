#!/bin/sh
# Leaves the built program, $PROGRAM, watching 2,000 short lists that don't change.
set -eu

mkdir lists
for i in $(seq 2000); do printf 'x,y,z\n-x,-y,-z\n' > "lists/$i.sym"; done

: > out
"$PROGRAM" lists > out 2> err &
watcher=$!
trap 'kill $watcher' EXIT
for _ in $(seq 400); do
  if [ "$(wc -l < out)" = 2000 ]; then break; fi
  sleep 0.05
done

# In ten seconds, it prints nothing and uses the processor for less than one.
ticks() { awk '{ print $14 + $15 }' /proc/$watcher/stat; }
before=$(ticks)
sleep 10
used=$(($(ticks) - before))
echo "it used $used ticks"
test "$(wc -l < out)" = 2000
test $used -lt "$(getconf CLK_TCK)"
