// Spares, and how one is admitted and promoted.
import ./runs { last_report, output_of }

test "a spare stays empty, never stands, and holds up no erasure" {
  output = output_of(
    "set nodes 1; set spares 2; elect n1; order 7 1 Ada; elect n2; crash n3; erase 7; wait 99; report"
  )
  expect output.contains("n2 isn't elected")
  expect last_report(output) == """
      node  state   term  committed  orders  total
      n1    leader  1     4          1       1.00
      n2    spare   0     0          0       0.00
      n3    down    0     0          0       0.00
    Customer 7: erasure complete
      n1  cleared  nothing


    """
}

test "spares that aren't admitted change nothing in a run" (seed: u64) {
  steps = "set seed {seed}; network loss 20 repeats 20 delay 4; order 7 1 Ada; crash n1; erase 7;"
    + "crash n2; wait 90; revive n1; revive n2; settle"
  expect output_of("set spares 9; {steps}") == output_of(steps)
}

test "a newcomer is sent nothing until the tick that commits its admission" {
  start = "set spares 1; elect n1; settle; at n1 admit n4"
  expect output_of("{start}; wait 2; hold n4").ends_with("holds 0 messages for n4\n")
  expect output_of("{start}; wait 3; hold n4")
    .ends_with("    8  n1 admits n4\n    8  the network holds 1 message for n4\n")
}

test "an admission that's lost with its leader leaves the spare empty" {
  output = output_of(
    "set spares 1; elect n1; order 7 19.99 Ada; settle; isolate n1 n4; at n1 admit n4; wait 3;"
      + "elect n2; settle; heal; settle; erase 7; settle; report; dump n4"
  )
  expect output == """
        2  n1 leads term 1
        2  n1 takes an order of 19.99 by customer 7 as entry 2
        6  the network cuts off n1, n4
        6  n1 takes the admission of n4 as entry 3
       11  n2 leads term 2
       14  the network heals
       15  n2 takes the erasure of customer 7 as entry 4
       18  n2 applies the erasure of customer 7
       19  n1 applies the erasure of customer 7
       19  n3 applies the erasure of customer 7
       20  n1 is rid of customer 7's details
       20  n2 is rid of customer 7's details
       20  n3 is rid of customer 7's details
       24  n2 calls the erasure of customer 7 complete

    Report at tick 25
      node  state   term  committed  orders  total
      n1    up      2     5          1       19.99
      n2    leader  2     5          1       19.99
      n3    up      2     5          1       19.99
      n4    spare   0     0          0       0.00
    Customer 7: erasure complete
      n1  cleared  nothing
      n2  cleared  nothing
      n3  cleared  nothing


    n4's log
      empty


    """
}

test "a newcomer never stands while it's joining, and is promoted once it has its admission" {
  output = output_of(
    "set spares 1; elect n1; admit n4; wait 1; isolate n4; elect n4; wait 99; settle; report; heal;"
      + "settle; elect n4"
  )
  expect output.contains("  n4    joining  1     2 ") and not output.contains("hasn't settled")
  expect output.cut_text("heals\n").1?.count(" promotes n4\n") == 1
  expect output.ends_with("n4 leads term 2\n")
}

test "a node that's joining makes up no majority" {
  output = output_of("set spares 1; elect n1; admit n4; crash n3; crash n2; order 7 1 Ada")
  expect output.ends_with("entry 3 isn't committed yet\n") and not output.contains("promotes")
}

test "a newcomer that was sent the details has to confirm their erasure" {
  start = "set spares 1; elect n1; order 7 1 Ada; admit n4; wait 1; crash n4; erase 7; settle"
  expect output_of("{start}; report").contains("waiting for n4\n")
  expect output_of("{start}; revive n4; settle; report").contains(": erasure complete\n")
  expect output_of("{start}; retire n4; settle; report").contains("still held by retired n4\n")
}

test "a newcomer that's down counts toward no majority, but holds up an erasure" {
  output = output_of(
    "set spares 1; elect n1; order 7 19.99 Ada; settle; crash n3; crash n4; admit n4;"
      + "order 8 5.00 Bo; revive n3; erase 7; settle; report; retire n4; settle; report"
  )
  expect output == """
        2  n1 leads term 1
        2  n1 takes an order of 19.99 by customer 7 as entry 2
        6  n3 crashes
        6  n4 crashes
        6  n1 takes the admission of n4 as entry 3
        9  n1 admits n4
        9  n1 takes an order of 5.00 by customer 8 as entry 4
       12  n3 comes back
       12  n1 takes the erasure of customer 7 as entry 5
       15  n1 applies the erasure of customer 7
       16  n2 applies the erasure of customer 7
       16  n3 applies the erasure of customer 7
       17  n1 is rid of customer 7's details
       17  n2 is rid of customer 7's details
       17  n3 is rid of customer 7's details

    Report at tick 19
      node  state   term  committed  orders  total
      n1    leader  1     5          2       24.99
      n2    up      1     5          2       24.99
      n3    up      1     5          2       24.99
      n4    down    0     0          0       0.00
    Customer 7: erasure not complete, waiting for n4
      n1  cleared  nothing
      n2  cleared  nothing
      n3  cleared  nothing
      n4  unaware  nothing
    Customer 8: not erased
      n1  log: 4
      n2  log: 4
      n3  log: 4
      n4  nothing

       19  n1 takes the retirement of n4 as entry 6
       22  n1 retires n4
       22  n1 calls the erasure of customer 7 complete

    Report at tick 23
      node  state    term  committed  orders  total
      n1    leader   1     7          2       24.99
      n2    up       1     7          2       24.99
      n3    up       1     7          2       24.99
      n4    retired  0     0          0       0.00
    Customer 7: erasure complete, but could still reach retired n4
      n1  cleared  nothing
      n2  cleared  nothing
      n3  cleared  nothing
      n4  unaware  nothing
    Customer 8: not erased
      n1  log: 4
      n2  log: 4
      n3  log: 4
      n4  nothing


    """
}

test "a newcomer joins from a snapshot, which keeps the changes, and later leads" {
  output = output_of(
    "set spares 1; set snapshot-every 100; set batch 2; elect n1; order 7 19.99 Ada;"
      + "order 8 5.00 Bo; settle; crash n3; retire n3; erase 7; settle; snapshot n1; admit n4;"
      + "settle; snapshot n4; crash n4; revive n4; crash n1; elect n4; erase 8; settle; report;"
      + "dump n4"
  )
  expect output == """
        2  n1 leads term 1
        2  n1 takes an order of 19.99 by customer 7 as entry 2
        5  n1 takes an order of 5.00 by customer 8 as entry 3
        9  n3 crashes
        9  n1 takes the retirement of n3 as entry 4
       12  n1 retires n3
       12  n1 takes the erasure of customer 7 as entry 5
       15  n1 applies the erasure of customer 7
       16  n2 applies the erasure of customer 7
       17  n1 is rid of customer 7's details
       17  n2 is rid of customer 7's details
       21  n1 calls the erasure of customer 7 complete
       22  n1 saves snapshot 6
       22  n1 takes the admission of n4 as entry 7
       25  n1 admits n4
       30  n4 applies the erasure of customer 7
       30  n4 saves snapshot 6
       30  n4 is rid of customer 7's details
       35  n1 promotes n4
       36  n4 saves snapshot 8
       36  n4 crashes
       36  n4 comes back
       36  n1 crashes
       38  n4 leads term 2
       38  n4 takes the erasure of customer 8 as entry 10
       41  n4 applies the erasure of customer 8
       42  n2 applies the erasure of customer 8
       43  n2 is rid of customer 8's details
       51  n4 is rid of customer 8's details

    Report at tick 51
      node  state    term  committed  orders  total
      n1    down     1     8          2       24.99
      n2    up       2     10         2       24.99
      n3    retired  1     3          2       24.99
      n4    leader   2     10         2       24.99
    Customer 7: erasure complete, but still held by retired n3
      n1  cleared  nothing
      n2  cleared  nothing
      n3  unaware  log: 2
      n4  cleared  nothing
    Customer 8: erasure not complete, waiting for n1
      n1  unaware  snapshot 6: 3
      n2  cleared  nothing
      n3  unaware  log: 3
      n4  cleared  nothing


    n4's snapshot 6
      2  term 1  order 19.99, blank
      3  term 1  order 5.00, blank
      4  term 1  retire n3
      5  term 1  erase customer 7
      6  term 1  erasure of customer 7 complete
    n4's snapshot 8
      2  term 1  order 19.99, blank
      3  term 1  order 5.00, blank
      4  term 1  retire n3
      5  term 1  erase customer 7
      6  term 1  erasure of customer 7 complete
      7  term 1  admit n4
      8  term 1  promote n4
    n4's log
      9   term 2  new leader
      10  term 2  erase customer 8


    """
}

// It needs n2 to commit anything, and has forgotten that n2's admission is committed.
test "a leader that starts again still sends to a node that it has promoted" {
  for ticks in 1..12 {
    output = output_of(
      "set nodes 1; set spares 1; elect n1; at n1 admit n2; wait {ticks}; crash n1; revive n1;"
        + "erase 7; settle; report"
    )
    expect output.contains(": erasure complete\n") and output.count(" promotes n2") == 1
  }
}

test "a straggler follows, and votes for, a member that it has never heard of" {
  output = output_of(
    "set spares 1; elect n1; order 7 1 Ada; crash n3; admit n4; settle; retire n2; crash n1;"
      + "revive n3; elect n4; erase 7; revive n1; settle; report"
  )
  expect output.contains("n4 leads term 2\n")
  expect output.contains("Customer 7: erasure complete, but still held by retired n2\n")
}
