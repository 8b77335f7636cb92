#!/bin/sh
# Changes lists through their other hard links, in every way, while the built program, $PROGRAM,
# watches. The simulated machine can't show this, since it reports a write under every name.
set -eu
. "$(dirname "$0")/helpers.sh"

# Each of these turns a group into a list that isn't one.
append() { printf -- '-y,x,z\n' >> "$1"; }
empty() { truncate -s 0 "$1"; }
keep_size() { printf 'y,x,z\n' > "$1"; }
keep_size_and_time() { touch -r "$1" time; keep_size "$1"; touch -r time "$1"; }
unlink_after() { keep_size "$1"; rm "$1"; }

# Runs $1 with a list's name, its other name and a way to change it. The names start with $2, and the
# other one ends with $3.
for_each_case() {
  for place in outside lists lists/sub lists/.hidden; do
    for edit in append empty keep_size keep_size_and_time unlink_after; do
      name=$(echo "$2-$place-$edit" | tr /. __)
      "$1" "lists/$name.sym" "$place/$name.other$3" $edit
    done
  done
}

create() { printf 'x,y,z\n' > "$1"; }
add_name() { ln "$1" "$2"; }
change() { "$3" "$2"; }

mkdir -p outside lists/sub lists/.hidden
for_each_case create early ''
for_each_case add_name early ''
for_each_case create late ''
for_each_case create listed .sym
for_each_case add_name listed .sym

start_watcher lists
expect_current last_reports lists

for_each_case add_name late ''
for_each_case change early ''
for_each_case change late ''
for_each_case change listed .sym
expect_current last_reports lists
test "$(grep -c 'closed group' expected)" = 0
