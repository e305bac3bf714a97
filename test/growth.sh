#!/bin/sh
# Checks that the time that the built program, $PROGRAM, takes grows only with the square of a
# script's length. If so, one script takes as long as 64 that are an eighth of its size.
set -eu

# Prints the CPU time, in milliseconds, of $1 runs of the script that the command after it prints.
time_of() {
  runs=$1
  shift
  "$@" > script
  (for _ in $(seq "$runs"); do "$PROGRAM" run script > out; done; times > times)
  grep -q 'Customer 1: erasure complete' out || { echo "$* erased nothing" >&2; exit 1; }
  awk 'NR == 2 { split($1, time, "m"); print int(1000 * (60 * time[1] + time[2])) }' times
}

check() {
  small=$(time_of 64 "$1" $(($2 / 8)))
  large=$(time_of 1 "$1" "$2")
  echo "$1: $large ms at size $2, and $small ms for 64 runs at an eighth of that"
  test "$large" -le $((2 * small)) || failed=1
}

# One customer has every order in a log that's never snapshotted.
one_customer() {
  printf 'set nodes 1\nset snapshot-every 1000000\nelect n1\n'
  seq -f 'at n1 order 1 %g Ada' "$1"
  printf 'erase 1\nsettle\nreport\n'
}

# Each order is another customer's, and all of them are erased at once.
many_customers() {
  printf 'set nodes 1\nset snapshot-every 1000000\nelect n1\n'
  seq -f 'at n1 order %g 1 Ada' "$1"
  seq -f 'at n1 erase %g' "$1"
  printf 'settle\nreport\n'
}

# The erasures all stay open while a member is down, and it then catches up from a snapshot.
straggler() {
  printf 'elect n1\n'
  seq -f 'order %g 1 Ada' "$1"
  printf 'crash n3\n'
  seq -f 'erase %g' "$1"
  printf 'revive n3\nsettle\nreport\n'
}

failed=0
check one_customer 2400
check many_customers 3200
check straggler 800
exit "$failed"
