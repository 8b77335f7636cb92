#!/bin/bash
# Gives the built program, $PROGRAM, folders whose paths are too long to open, while it watches.
set -eu
. "$(dirname "$0")/helpers.sh"

long=$(printf 'd%.0s' $(seq 200))

# Makes $1 folders, each inside the last, and goes into them.
descend() { for _ in $(seq "$1"); do mkdir "$long"; cd -P "$long"; done; }

slip() { printf -- '-x,y,z\n' > "$1"; }

# Watches the folder $1 while the function $2 runs in it. Then expects the watcher to have printed
# just what a fresh check does.
expect_as_once() (
  cd "$(mktemp -d -p .)"
  mkdir -p "$1"
  slip "$1/a.sym"
  start_watcher "$1"

  (cd "$1"; "$2")
  if ! expect_current all_reports "$1" > differences; then
    echo "after $2:"
    sed "s/$long/D/g" differences
    exit 1
  fi
  grep -q "can't be read" expected
)

nest() { descend 25; slip b.sym; }
expect_as_once lists nest

# However the folders arrive, and on whichever side of the limit their paths end.
fan_out() {
  descend 19
  for size in $(seq 58 78); do
    mkdir -p "$long/${long:0:size}"
    (cd -P "$long/${long:0:size}"; slip b.sym)
  done
}

nest_slowly() { for _ in $(seq 22); do descend 1; sleep 0.05; done; slip b.sym; }
move_in() { mkdir ../draft; (cd ../draft; fan_out); mv ../draft/* .; }
unhide() { mkdir .draft; (cd .draft; fan_out); mv .draft draft; }
lengthen() { mkdir s; (cd s; descend 20); sleep 0.5; mv s "$long"; }

for way in fan_out nest_slowly move_in unhide lengthen; do expect_as_once lists $way; done

# A folder that has left is reported again when it comes back.
come_back() {
  before=$(cat ../out)
  (nest)
  wait_until grep -q "can't be read" ../out
  mv "$long" ..
  echo "$before" > ../out
  mv "../$long" .
}

expect_as_once lists come_back

# The watched folder's own path counts too.
expect_as_once "$PWD/$long/$long" nest
