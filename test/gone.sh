#!/bin/sh
# Takes the folder away from the built program, $PROGRAM, in ways that Linux doesn't report.
set -eu
. "$(dirname "$0")/helpers.sh"

top=$PWD

# Watches $2 from inside $1, runs the command $3, and expects the watcher to stop and say why.
expect_stop() {
  rm -rf project backup current
  mkdir -p project/lists
  printf 'x,y,z\n' > project/lists/a.sym
  ln -s project/lists current

  start_watcher "$2" "$1"
  sh -c "$3"
  expect_gone "$2" || { echo "That was after '$3'."; exit 1; }
}

expect_stop . project/lists 'mv project backup; cp -r backup project'
expect_stop . current 'cp -r project backup; ln -sfn backup/lists current'

# Linux puts off reporting a folder's removal while some process is in it.
remove_slowly='rm project/lists/a.sym; sleep 0.5; rmdir project/lists'
expect_stop project/lists "$top/project/lists" "$remove_slowly; mkdir project/lists"
expect_stop project/lists . "$remove_slowly"
