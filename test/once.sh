#!/bin/sh
# Checks a folder with the built program, $PROGRAM, including files that a fake disk can't hold.
set -eu

mkdir lists
printf 'x,y,z\n' > "lists/$(printf 'caf\351\033.sym')"
printf 'x,y,z\n' > outside.sym
ln -s ../outside.sym lists/link.sym
mkfifo lists/pipe.sym

code=0
"$PROGRAM" --once lists > out || code=$?
test $code = 1
diff - out <<'END'
caf��.sym: closed group (1 operation, 0 centering vectors)
link.sym: 1 problem
  can't be read: it's a symbolic link, which isn't followed
pipe.sym: 1 problem
  can't be read: it's a pipe, a socket or a device that can't be used here
END
