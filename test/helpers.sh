# What the scripts that watch a folder share. They read this file in, so it has no #! line.

# Runs a command until it succeeds, and fails if it hasn't after 20 seconds or so.
wait_until() {
  for _ in $(seq 400); do
    if "$@"; then return; fi
    sleep 0.05
  done
  return 1
}

# Starts $PROGRAM on the folder $1, from inside $2 if that's given, and waits for its first report.
# It prints to the files out and err, its id is $watcher, and it's killed when this shell ends.
start_watcher() {
  : > out
  (cd "${2:-.}" && exec "$PROGRAM" "$1") >> out 2> err &
  watcher=$!
  trap 'kill -KILL $watcher' EXIT
  wait_until test -s out
}

has_ended() { ! kill -0 $watcher 2> /dev/null; }

# Expects the watcher to exit with 2, and say that its folder, $1, is gone.
expect_gone() {
  code='no exit'
  if wait_until has_ended; then
    trap - EXIT
    code=0
    wait $watcher || code=$?
  fi

  if [ "$code" != 2 ] || ! grep -qxF "symwatch: $1 was removed or moved" err; then
    echo "the watcher of $1 should have stopped, but it gave $code:"
    cat out err
    return 1
  fi
}

# These two print reports from standard input, each as one line, in order of name. The first prints
# them all, and the second only the last on each file that's still there.
all_reports() { join_lines | sort; }
last_reports() {
  join_lines | awk -F: '{ last[$1] = $0 } END { for (name in last) print last[name] }' \
    | sed '/: removed$/d' | sort
}

join_lines() { awk 'NR > 1 && /^[^ ]/ { print "" } { printf "%s", $0 } END { print "" }'; }

# Waits for the watcher's reports to be those of a fresh check of the folder $2, which it leaves in
# the file expected. $1 is all_reports or last_reports.
expect_current() {
  "$PROGRAM" --once "$2" | "$1" > expected
  wait_until is_current "$1" || "$1" < out | diff expected -
}

is_current() { "$1" < out | cmp -s expected -; }
