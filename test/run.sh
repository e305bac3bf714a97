#!/bin/sh
# Runs the built program, $PROGRAM, in an empty folder.
set -eu

expect_text() {
  grep -qF -- "$2" "$1" || { echo "expected '$2' in $1, but got: $(tail -20 "$1")"; exit 1; }
}

cat > script <<END
elect n1
order 1 19.99 Ada Quill
settle
crash n3
erase 1
settle
report
revive n3
settle
dump n3
END
"$PROGRAM" run script > out
expect_text out 'erasure not complete, waiting for n3'
expect_text out 'order 19.99, blank'
expect_text out 'erasure of customer 1 complete'
if grep Ada out; then exit 1; fi

code=0
"$PROGRAM" run missing 2> err || code=$?
test "$code" = 2
expect_text err 'no such file or folder'
