#!/bin/sh
# Checks that the built program, $PROGRAM, completes an erasure though a straggler has missed 94
# replacements, and all of the retired nodes are left running.
set -eu

awk 'BEGIN {
  print "set nodes 5\nset spares 94\nelect n1\norder 1 5 Ada\nsettle\ncrash n3"
  for (i = 5; i < 99; i++) print "retire n" i "\nadmit n" i + 1 "\nsettle"
  print "erase 1\nrecover\nwait 20000\nreport"
}' > script

for seed in $(seq 8); do
  "$PROGRAM" run script --seed "$seed" > out
  test "$(grep -c ' retires ' out)" = 94
  grep -q 'Customer 1: erasure complete' out || { echo "seed $seed left the erasure open"; exit 1; }
done
