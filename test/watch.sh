#!/bin/sh
# Edits real files in the ways that editors do, while the built program, $PROGRAM, watches them.
set -eu
. "$(dirname "$0")/helpers.sh"

ends_with() { test "$(tail -n $# out)" = "$(printf '%s\n' "$@")"; }

# Waits for the latest output to be the given lines.
expect_last() {
  if wait_until ends_with "$@"; then return; fi
  printf '%s\n' 'expected the output to end with:' "$@" 'but it ends with:'
  tail out
  exit 1
}

mkdir lists
printf 'x,y,z\n' > lists/a.sym
start_watcher lists
expect_last 'a.sym: closed group (1 operation, 0 centering vectors)'

# In place.
printf -- '-y,x,z\n' >> lists/a.sym
expect_last 'a.sym: 1 problem' '  missing: -x,-y,z  # line 2, then line 2' \
  '  fix: delete line 2'

# By renaming a temporary file.
sed -i 's/-y,x,z/-x,-y,z/' lists/a.sym
expect_last 'a.sym: closed group (2 operations, 0 centering vectors)'

# A hard link and a pipe are never closed after a write.
cp lists/a.sym copy
ln copy lists/linked.sym
expect_last 'linked.sym: closed group (2 operations, 0 centering vectors)'
mkfifo lists/pipe.sym
expect_last 'pipe.sym: 1 problem' \
  "  can't be read: it's a pipe, a socket or a device that can't be used here"

# Linux reports a write only under the name that it was made through.
printf 'x,y,z\n' > shared
ln shared lists/shared.sym
expect_last 'shared.sym: closed group (1 operation, 0 centering vectors)'
printf -- '-y,x,z\n' >> shared
expect_last 'shared.sym: 1 problem' '  missing: -x,-y,z  # line 2, then line 2' \
  '  fix: delete line 2'
rm lists/shared.sym
expect_last 'shared.sym: removed'

mkdir -p lists/new/deep
printf 'x,y,z\n' > lists/new/deep/b.sym
expect_last 'new/deep/b.sym: closed group (1 operation, 0 centering vectors)'
mv lists/new elsewhere
expect_last 'new/deep/b.sym: removed'

# While the watcher is stopped, overflow the kernel's queue, so that it drops the edits that follow.
kill -STOP $watcher
for _ in $(seq 10000); do : > lists/noise1; : > lists/noise2; done
printf 'x,y,z\n' > lists/a.sym
rm lists/linked.sym lists/pipe.sym
printf 'x,y,z\n' > lists/z.sym
seen=$(wc -l < out)
kill -CONT $watcher

# Only a new look at the folder finds z.sym. The poll may find a.sym first, which is then reported twice.
expect_last 'z.sym: closed group (1 operation, 0 centering vectors)'
tail -n +$((seen + 1)) out | sort -u > after
diff - after <<'END'
a.sym: closed group (1 operation, 0 centering vectors)
linked.sym: removed
pipe.sym: removed
z.sym: closed group (1 operation, 0 centering vectors)
END

rm -r lists
expect_gone lists
