// Retirements that were lost, and retired nodes that are left running.
import ./samples { output_of }

test "a newcomer that holds its only voter's lost retirement still lets it lead" {
  output = output_of(
    "set seed {each(1..=8)}; set spares 1; elect n1; order 1 5 Ada; order 2 5 Bo; admit n4;"
      + "isolate n1 n4; at n1 retire n2; elect n2; retire n1; retire n3; heal; wait 1; crash n4;"
      + "erase 1; crash n2; wait 1; recover; wait 20000; report"
  )
  expect output.contains("Customer 1: erasure complete, but still held by retired n1, n3\n")
}

test "two nodes of three replace the third, though one holds the other's lost retirement" {
  output = output_of(
    "set seed {each(1..=8)}; elect n1; order 1 5 Ada; settle; isolate n1; at n1 retire n3; elect n3;"
      + "erase 1; crash n2; crash n3; wait 1; revive n3; heal; wait 20000; retire n2; settle; report"
  )
  expect output.contains("n3 retires n2\n")
  expect output.contains("Customer 1: erasure complete, but still held by retired n2\n")
}

test "two retirements that were never committed don't stall a slow network" {
  set_time_limit(120s)
  output = output_of(
    "set seed {each(1..=8)}; elect n1; order 1 5 Ada; isolate n1; at n1 retire n2; elect n2;"
      + "{"order 2 5 Bo;".repeat(50)} erase 1; at n2 retire n3; crash n2; wait 1; recover;"
      + "network loss 0 repeats 0 delay 100; wait 20000; report"
  )
  expect output.contains("Customer 1: erasure complete")
}
