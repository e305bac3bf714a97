// Changes of membership, from a script's text to what it prints.
import ./cluster { Cluster }
import ./runner
import ./script

// Runs a script whose lines are separated by semicolons.
fn cluster_after(lines: Str) -> Cluster {
  outcome = runner.run(script.parse(lines.replace(";", "\n")))
  expect outcome.violation is none
  outcome.cluster
}

fn output_of(lines: Str) -> Text { cluster_after(lines).journal }

test "a spare stays empty, never stands, and holds up no erasure" {
  output = output_of(
    "set nodes 1; set spares 2; elect n1; order 7 1 Ada; elect n2; crash n3; erase 7; wait 99; report"
  )
  expect output.contains("n2 isn't elected")
  expect output.cut_text("Report at tick").1?.cut('\n').1 == """
      node  state   term  committed  orders  total
      n1    leader  1     4          1       1.00
      n2    spare   0     0          0       0.00
      n3    down    0     0          0       0.00
    Customer 7: erasure complete
      n1  cleared  nothing


    """
}

test "spares that aren't admitted change nothing in a run" (seed: u64) {
  steps = "set seed {seed}; network loss 20 repeats 20 delay 4; order 7 1 Ada; crash n1; erase 7;"
    + "crash n2; wait 90; revive n1; revive n2; settle"
  expect output_of("set spares 9; {steps}") == output_of(steps)
}
