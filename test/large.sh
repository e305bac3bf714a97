#!/bin/sh
# Runs the built program, $PROGRAM, on many seeds, on the largest cluster and on a long history.
set -eu

for nodes in 2 3 5; do "$PROGRAM" stress --nodes "$nodes" --runs 1000; done
"$PROGRAM" stress --nodes 99 --runs 3
"$PROGRAM" stress --steps 5000 --runs 3

# A straggler misses half of 1,000 orders and the erasure, and crashes in its rewrite.
awk 'BEGIN {
  print "elect n1"
  for (i = 0; i < 1000; i++) {
    if (i == 500) print "crash n3"
    print "order", i % 2, "1.25", (i % 2 ? "Ada Quill" : "Bo Marsh")
  }
  print "erase 1\nsettle\nrevive n3\ninterrupt n3 20\nsettle\nrevive n3\nsettle"
  print "dump n1\ndump n2\ndump n3\nreport"
}' | "$PROGRAM" run > out
grep -q 'n3 crashes in the middle of a rewrite' out
grep -q 'Customer 1: erasure complete' out
grep -q 'Bo Marsh' out
test "$(grep -c ' 1000  *1250.00$' out)" = 3
if grep -q 'Ada Quill' out; then echo "erased details are still held"; exit 1; fi

# Each of 96 spares replaces a member in turn. Every other retired disk is destroyed.
awk 'BEGIN {
  print "set spares 96\nelect n1"
  for (i = 1; i <= 96; i++) {
    print "order", i, "1.25 Ada Quill\nsettle\nadmit n" i + 3 "\nsettle\nelect n" i + 3
    print "retire n" i "\nerase", i, "\nsettle"
    if (i % 2) print "destroy n" i
  }
  print "report"
}' | "$PROGRAM" run > out
awk 'BEGIN {
  for (i = 1; i <= 96; i++) {
    held = i % 2 ? "" : ", but still held by retired n" i
    reach = kept ? (held ? ", and" : ", but") " could still reach retired " kept : ""
    print "Customer " i ": erasure complete" held reach
    if (held) kept = kept (kept ? ", n" : "n") i
  }
}' > expected
grep '^Customer' out | diff expected -
test "$(grep -c '^  n9[789] .* 96  *120.00$' out)" = 3

# Thirty erasures follow one that has 1,000 orders to rewrite, 200 ticks apart. Alone, it takes 259
# ticks. They're of customers who never ordered, and then of ones whom the draft has already copied.
for second in 201 2; do
  awk -v second="$second" 'BEGIN {
    print "set snapshot-every 100000\nelect n1"
    for (i = 0; i < 1000; i++) print "order", i % 100 + 1, "1.25 Ada Quill"
    print "settle\nsnapshot n1\nsnapshot n2\nsnapshot n3\nerase 1"
    for (i = 0; i < 30; i++) print "wait 200\nerase", second + i
    print "settle\nreport"
  }' | "$PROGRAM" run > out
  taken=$(awk '/takes the erasure of customer 1 / { print $1 }' out)
  completed=$(awk '/calls the erasure of customer 1 complete/ { print $1 }' out)
  test $((completed - taken)) -le 260
  test "$(grep -c ': erasure complete$' out)" = 31
done
