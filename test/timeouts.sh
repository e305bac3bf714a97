#!/bin/sh
# Checks, over many seeds, that the built program, $PROGRAM, completes an erasure on a slow network,
# and soon after a long cut.
set -eu

# Runs the steps in $3 after an erasure, on $1 nodes and with each seed up to $2.
check() {
  echo "set nodes $1; elect n1; order 7 1 Ada; erase 7; $3; report" | tr ';' '\n' > script
  for seed in $(seq "$2"); do
    "$PROGRAM" run script --seed "$seed" > out
    grep -q 'Customer 7: erasure complete' out || { echo "$1 nodes, seed $seed: $3"; exit 1; }
  done
}

for nodes in $(seq 1 9); do
  for delay in 10 30 100; do
    check "$nodes" 10 "network loss 0 repeats 0 delay $delay; crash n1; revive n1; wait 20000"
  done
done

for nodes in 3 9; do
  check "$nodes" 3 "network loss 0 repeats 0 delay 1000; crash n1; revive n1; wait 20000"
done

for nodes in $(seq 3 9); do
  check "$nodes" 50 "crash n1; network loss 100 repeats 0 delay 1; wait 20000; recover; wait 500"
done
