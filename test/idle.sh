#!/bin/sh
# Leaves the built program, $PROGRAM, watching 2,000 short lists that don't change.
set -eu
. "$(dirname "$0")/helpers.sh"

mkdir lists
for i in $(seq 2000); do printf 'x,y,z\n-x,-y,-z\n' > "lists/$i.sym"; done

has_reported_each_once() { test "$(wc -l < out)" = 2000; }
start_watcher lists
wait_until has_reported_each_once

# In ten seconds, it prints nothing and uses the processor for less than one.
ticks() { awk '{ print $14 + $15 }' /proc/$watcher/stat; }
before=$(ticks)
sleep 10
used=$(($(ticks) - before))
echo "it used $used ticks"
has_reported_each_once
test $used -lt "$(getconf CLK_TCK)"
