#!/bin/sh
# Takes the folder away from the built program, $PROGRAM, in ways that Linux doesn't report.
set -eu

top=$PWD

# Watches $2 from inside $1, runs the command $3, and expects the watcher to stop and say why.
expect_stop() {
  rm -rf project backup current out
  mkdir -p project/lists
  printf 'x,y,z\n' > project/lists/a.sym
  ln -s project/lists current

  (cd "$1" && exec timeout 20 "$PROGRAM" "$2" > "$top/out" 2> "$top/err") &
  watcher=$!
  for _ in $(seq 400); do
    if [ -s out ]; then break; fi
    sleep 0.05
  done

  sh -c "$3"
  code=0
  wait $watcher || code=$?
  if [ $code != 2 ] || ! grep -qxF "symwatch: $2 was removed or moved" err; then
    echo "after '$3', the watcher of $2 ended with $code:"
    cat out err
    exit 1
  fi
}

expect_stop . project/lists 'mv project backup; cp -r backup project'
expect_stop . current 'cp -r project backup; ln -sfn backup/lists current'

# Linux puts off reporting a folder's removal while some process is in it.
remove_slowly='rm project/lists/a.sym; sleep 0.5; rmdir project/lists'
expect_stop project/lists "$top/project/lists" "$remove_slowly; mkdir project/lists"
expect_stop project/lists . "$remove_slowly"
