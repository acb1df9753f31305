#!/bin/sh
# Tries the built program, $PROGRAM, on a real disk. It runs in an empty folder.
set -eu

# Runs the program, and expects the given exit code, and the output that's on standard input.
expect() {
  expected_code=$1
  shift
  code=0
  "$PROGRAM" "$@" > out 2>&1 || code=$?
  diff - out
  [ "$code" = "$expected_code" ] || { echo "$*: exit code $code, not $expected_code"; exit 1; }
}

echo 'received -> screened <-> offered' > moves
expect 0 plan moves <<END
1  received
2  screened  revisited
3  offered   revisited
END

mkdir -p desk/received/ada desk/received/.Trash desk/screened desk/offered/bo
mkdir "desk/received/$(printf 'not\377utf-8')"
touch desk/received/notes.txt
mkfifo desk/screened/pipe
ln -s ../received/ada desk/screened/ada
expect 0 count moves desk <<END
received  2
screened  0
offered   1
Total     3
END

cp -a desk/received/ada desk/offered/
expect 1 count moves desk <<END
received  1 to 2
screened       0
offered   1 to 2
Total          3

Copied instead of moved:
  ada: received, offered
END

# Only the start of a file is read to see whether it's a roll, and a pipe isn't read at all.
truncate -s 100G huge
expect 2 count moves desk --save huge <<END
headcount: the roll can't be saved to huge, which isn't a roll
END
rm huge

mkfifo pipe
expect 2 count moves desk --save pipe <<END
headcount: "pipe": it's a pipe, a socket or a device that can't be used here
END
