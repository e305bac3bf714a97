// The worked cases of replacing a member, each with all that it prints.
import ./runs { output_of }

test "a lost member is retired, replaced and destroyed" {
  output = output_of(
    "set spares 1; set snapshot-every 100; elect n1; order 7 19.99 Ada; order 8 5.00 Bo;"
      + "settle; crash n3; erase 7; settle; retire n3; settle; report; admit n4; settle;"
      + "destroy n3; report; dump n4"
  )
  expect output == """
        2  n1 leads term 1
        2  n1 takes an order of 19.99 by customer 7 as entry 2
        5  n1 takes an order of 5.00 by customer 8 as entry 3
        9  n3 crashes
        9  n1 takes the erasure of customer 7 as entry 4
       12  n1 applies the erasure of customer 7
       13  n2 applies the erasure of customer 7
       14  n1 is rid of customer 7's details
       14  n2 is rid of customer 7's details
       16  n1 takes the retirement of n3 as entry 5
       19  n1 retires n3
       19  n1 calls the erasure of customer 7 complete

    Report at tick 20
      node  state    term  committed  orders  total
      n1    leader   1     6          2       24.99
      n2    up       1     6          2       24.99
      n3    retired  1     3          2       24.99
      n4    spare    0     0          0       0.00
    Customer 7: erasure complete, but still held by retired n3
      n1  cleared  nothing
      n2  cleared  nothing
      n3  unaware  log: 2
    Customer 8: not erased
      n1  log: 3
      n2  log: 3
      n3  log: 3

       20  n1 takes the admission of n4 as entry 7
       23  n1 admits n4
       24  n4 applies the erasure of customer 7
       24  n4 is rid of customer 7's details
       29  n1 promotes n4
       30  n3's disk is destroyed

    Report at tick 30
      node  state      term  committed  orders  total
      n1    leader     1     8          2       24.99
      n2    up         1     8          2       24.99
      n3    destroyed  0     0          0       0.00
      n4    up         1     8          2       24.99
    Customer 7: erasure complete
      n1  cleared  nothing
      n2  cleared  nothing
      n4  cleared  nothing
    Customer 8: not erased
      n1  log: 3
      n2  log: 3
      n4  log: 3


    n4's log
      1  term 1  new leader
      2  term 1  order 19.99, blank
      3  term 1  order 5.00 by customer 8, Bo
      4  term 1  erase customer 7
      5  term 1  retire n3
      6  term 1  erasure of customer 7 complete
      7  term 1  admit n4
      8  term 1  promote n4


    """
}

test "a newcomer that's down counts toward no majority, but holds up an erasure" {
  output = output_of(
    "set spares 1; elect n1; order 7 19.99 Ada; settle; crash n3; crash n4; admit n4;"
      + "order 8 5.00 Bo; revive n3; erase 7; settle; report; retire n4; settle; report"
  )
  expect output == """
        2  n1 leads term 1
        2  n1 takes an order of 19.99 by customer 7 as entry 2
        6  n3 crashes
        6  n4 crashes
        6  n1 takes the admission of n4 as entry 3
        9  n1 admits n4
        9  n1 takes an order of 5.00 by customer 8 as entry 4
       12  n3 comes back
       12  n1 takes the erasure of customer 7 as entry 5
       15  n1 applies the erasure of customer 7
       16  n2 applies the erasure of customer 7
       16  n3 applies the erasure of customer 7
       17  n1 is rid of customer 7's details
       17  n2 is rid of customer 7's details
       17  n3 is rid of customer 7's details

    Report at tick 19
      node  state   term  committed  orders  total
      n1    leader  1     5          2       24.99
      n2    up      1     5          2       24.99
      n3    up      1     5          2       24.99
      n4    down    0     0          0       0.00
    Customer 7: erasure not complete, waiting for n4
      n1  cleared  nothing
      n2  cleared  nothing
      n3  cleared  nothing
      n4  unaware  nothing
    Customer 8: not erased
      n1  log: 4
      n2  log: 4
      n3  log: 4
      n4  nothing

       19  n1 takes the retirement of n4 as entry 6
       22  n1 retires n4
       22  n1 calls the erasure of customer 7 complete

    Report at tick 23
      node  state    term  committed  orders  total
      n1    leader   1     7          2       24.99
      n2    up       1     7          2       24.99
      n3    up       1     7          2       24.99
      n4    retired  0     0          0       0.00
    Customer 7: erasure complete, but could still reach retired n4
      n1  cleared  nothing
      n2  cleared  nothing
      n3  cleared  nothing
      n4  unaware  nothing
    Customer 8: not erased
      n1  log: 4
      n2  log: 4
      n3  log: 4
      n4  nothing


    """
}

test "a retired node that comes back can't unseat the leader of a cluster of one" {
  output = output_of(
    "set nodes 2; elect n1; order 7 19.99 Ada; settle; crash n2; destroy n2; retire n2;"
      + "erase 7; settle; revive n2; elect n2; report; destroy n2; destroy n2; revive n2; recover;"
      + "order 8 5.00 Bo; report"
  )
  expect output == """
        2  n1 leads term 1
        2  n1 takes an order of 19.99 by customer 7 as entry 2
        6  n2 crashes
        6  n2 isn't retired, so its disk is kept
        6  n1 takes the retirement of n2 as entry 3
        7  n1 retires n2
        7  n1 takes the erasure of customer 7 as entry 4
        8  n1 applies the erasure of customer 7
       10  n1 is rid of customer 7's details
       11  n1 calls the erasure of customer 7 complete
       11  n2 comes back, having missed 1 erasure
       13  n2 isn't elected

    Report at tick 13
      node  state    term  committed  orders  total
      n1    leader   1     5          1       19.99
      n2    retired  2     0          0       0.00
    Customer 7: erasure complete, but still held by retired n2
      n1  cleared  nothing
      n2  unaware  log: 2

       13  n2's disk is destroyed
       13  n2 is gone for good
       13  n2 is gone for good
       13  all faults end
       13  n1 takes an order of 5.00 by customer 8 as entry 6

    Report at tick 14
      node  state      term  committed  orders  total
      n1    leader     1     6          2       24.99
      n2    destroyed  0     0          0       0.00
    Customer 7: erasure complete
      n1  cleared  nothing
    Customer 8: not erased
      n1  log: 6


    """
}

test "an admission that's lost with its leader leaves the spare empty" {
  output = output_of(
    "set spares 1; elect n1; order 7 19.99 Ada; settle; isolate n1 n4; at n1 admit n4; wait 3;"
      + "elect n2; settle; heal; settle; erase 7; settle; report; dump n4"
  )
  expect output == """
        2  n1 leads term 1
        2  n1 takes an order of 19.99 by customer 7 as entry 2
        6  the network cuts off n1, n4
        6  n1 takes the admission of n4 as entry 3
       11  n2 leads term 2
       14  the network heals
       15  n2 takes the erasure of customer 7 as entry 4
       18  n2 applies the erasure of customer 7
       19  n1 applies the erasure of customer 7
       19  n3 applies the erasure of customer 7
       20  n1 is rid of customer 7's details
       20  n2 is rid of customer 7's details
       20  n3 is rid of customer 7's details
       24  n2 calls the erasure of customer 7 complete

    Report at tick 25
      node  state   term  committed  orders  total
      n1    up      2     5          1       19.99
      n2    leader  2     5          1       19.99
      n3    up      2     5          1       19.99
      n4    spare   0     0          0       0.00
    Customer 7: erasure complete
      n1  cleared  nothing
      n2  cleared  nothing
      n3  cleared  nothing


    n4's log
      empty


    """
}

test "a newcomer joins from a snapshot, which keeps the changes, and later leads" {
  output = output_of(
    "set spares 1; set snapshot-every 100; set batch 2; elect n1; order 7 19.99 Ada;"
      + "order 8 5.00 Bo; settle; crash n3; retire n3; erase 7; settle; snapshot n1; admit n4;"
      + "settle; snapshot n4; crash n4; revive n4; crash n1; elect n4; erase 8; settle; report;"
      + "dump n4"
  )
  expect output == """
        2  n1 leads term 1
        2  n1 takes an order of 19.99 by customer 7 as entry 2
        5  n1 takes an order of 5.00 by customer 8 as entry 3
        9  n3 crashes
        9  n1 takes the retirement of n3 as entry 4
       12  n1 retires n3
       12  n1 takes the erasure of customer 7 as entry 5
       15  n1 applies the erasure of customer 7
       16  n2 applies the erasure of customer 7
       17  n1 is rid of customer 7's details
       17  n2 is rid of customer 7's details
       21  n1 calls the erasure of customer 7 complete
       22  n1 saves snapshot 6
       22  n1 takes the admission of n4 as entry 7
       25  n1 admits n4
       30  n4 applies the erasure of customer 7
       30  n4 saves snapshot 6
       30  n4 is rid of customer 7's details
       35  n1 promotes n4
       36  n4 saves snapshot 8
       36  n4 crashes
       36  n4 comes back
       36  n1 crashes
       38  n4 leads term 2
       38  n4 takes the erasure of customer 8 as entry 10
       41  n4 applies the erasure of customer 8
       42  n2 applies the erasure of customer 8
       43  n2 is rid of customer 8's details
       51  n4 is rid of customer 8's details

    Report at tick 51
      node  state    term  committed  orders  total
      n1    down     1     8          2       24.99
      n2    up       2     10         2       24.99
      n3    retired  1     3          2       24.99
      n4    leader   2     10         2       24.99
    Customer 7: erasure complete, but still held by retired n3
      n1  cleared  nothing
      n2  cleared  nothing
      n3  unaware  log: 2
      n4  cleared  nothing
    Customer 8: erasure not complete, waiting for n1
      n1  unaware  snapshot 6: 3
      n2  cleared  nothing
      n3  unaware  log: 3
      n4  cleared  nothing


    n4's snapshot 6
      2  term 1  order 19.99, blank
      3  term 1  order 5.00, blank
      4  term 1  retire n3
      5  term 1  erase customer 7
      6  term 1  erasure of customer 7 complete
    n4's snapshot 8
      2  term 1  order 19.99, blank
      3  term 1  order 5.00, blank
      4  term 1  retire n3
      5  term 1  erase customer 7
      6  term 1  erasure of customer 7 complete
      7  term 1  admit n4
      8  term 1  promote n4
    n4's log
      9   term 2  new leader
      10  term 2  erase customer 8


    """
}

test "a retirement waits for a majority of those who are left" {
  output = output_of(
    "elect n1; order 7 19.99 Ada; settle; crash n2; crash n3; at n1 retire n3; wait 30;"
      + "destroy n3; report; revive n2; erase 7; settle; report"
  )
  expect output == """
        2  n1 leads term 1
        2  n1 takes an order of 19.99 by customer 7 as entry 2
        6  n2 crashes
        6  n3 crashes
        6  n1 takes the retirement of n3 as entry 3
       36  n3 isn't retired, so its disk is kept

    Report at tick 36
      node  state   term  committed  orders  total
      n1    leader  1     2          1       19.99
      n2    down    1     2          1       19.99
      n3    down    1     2          1       19.99
    Customer 7: not erased
      n1  log: 2
      n2  log: 2
      n3  log: 2

       36  n2 comes back
       36  n1 takes the erasure of customer 7 as entry 4
       38  n1 retires n3
       39  n1 applies the erasure of customer 7
       40  n2 applies the erasure of customer 7
       41  n1 is rid of customer 7's details
       41  n2 is rid of customer 7's details
       45  n1 calls the erasure of customer 7 complete

    Report at tick 46
      node  state    term  committed  orders  total
      n1    leader   1     5          1       19.99
      n2    up       1     5          1       19.99
      n3    retired  1     2          1       19.99
    Customer 7: erasure complete, but still held by retired n3
      n1  cleared  nothing
      n2  cleared  nothing
      n3  unaware  log: 2


    """
}

test "a newcomer votes for the node whose lost retirement it holds" {
  output = output_of(
    "set spares 1; elect n1; order 1 5 Ada; order 2 5 Bo; admit n4; isolate n1 n4;"
      + "at n1 retire n2; elect n2; retire n1; retire n3; heal; wait 1; crash n4; erase 1;"
      + "crash n2; destroy n1; destroy n3; wait 1; recover; elect n2; settle; report; dump n4"
  )
  expect output == """
        2  n1 leads term 1
        2  n1 takes an order of 5.00 by customer 1 as entry 2
        5  n1 takes an order of 5.00 by customer 2 as entry 3
        8  n1 takes the admission of n4 as entry 4
       11  n1 admits n4
       11  the network cuts off n1, n4
       11  n1 takes the retirement of n2 as entry 5
       13  n2 leads term 2
       15  n2 takes the retirement of n1 as entry 6
       18  n2 retires n1
       18  n2 takes the retirement of n3 as entry 7
       19  n2 retires n3
       19  the network heals
       20  n4 crashes
       20  n2 takes the erasure of customer 1 as entry 8
       21  n2 applies the erasure of customer 1
       21  n2 crashes in the middle of a rewrite
       21  n1's disk is destroyed
       21  n3's disk is destroyed
       22  all faults end
       22  n2 comes back
       22  n4 comes back, having missed 1 erasure
       24  n2 leads term 3
       24  n2 is rid of customer 1's details
       25  n4 applies the erasure of customer 1
       26  n4 is rid of customer 1's details
       34  n2 promotes n4
       34  n2 calls the erasure of customer 1 complete
       34  n2 saves snapshot 11
       35  n4 saves snapshot 11

    Report at tick 35
      node  state      term  committed  orders  total
      n1    destroyed  0     0          0       0.00
      n2    leader     3     11         2       10.00
      n3    destroyed  0     0          0       0.00
      n4    up         3     11         2       10.00
    Customer 1: erasure complete
      n2  cleared  nothing
      n4  cleared  nothing
    Customer 2: not erased
      n2  snapshot 11: 3
      n4  snapshot 11: 3


    n4's snapshot 11
      2   term 1  order 5.00, blank
      3   term 1  order 5.00 by customer 2, Bo
      4   term 1  admit n4
      6   term 2  retire n1
      7   term 2  retire n3
      8   term 2  erase customer 1
      9   term 2  promote n4
      11  term 3  erasure of customer 1 complete
    n4's log
      empty


    """
}

test "so does a deposed leader, and the two of them then retire the third" {
  output = output_of(
    "elect n1; order 1 5 Ada; settle; isolate n1; at n1 retire n3; elect n3; erase 1;"
      + "crash n2; crash n3; wait 1; revive n3; heal; elect n3; retire n2; settle; report"
  )
  expect output == """
        2  n1 leads term 1
        2  n1 takes an order of 5.00 by customer 1 as entry 2
        6  the network cuts off n1
        6  n1 takes the retirement of n3 as entry 3
        8  n3 leads term 2
        8  n3 takes the erasure of customer 1 as entry 4
       11  n3 applies the erasure of customer 1
       11  n2 crashes
       11  n3 crashes in the middle of a rewrite
       12  n3 comes back
       12  the network heals
       14  n3 leads term 3
       14  n3 is rid of customer 1's details
       15  n1 applies the erasure of customer 1
       16  n1 is rid of customer 1's details
       20  n3 takes the retirement of n2 as entry 6
       23  n3 retires n2
       23  n3 calls the erasure of customer 1 complete

    Report at tick 24
      node  state    term  committed  orders  total
      n1    up       3     7          1       5.00
      n2    retired  2     3          1       5.00
      n3    leader   3     7          1       5.00
    Customer 1: erasure complete, but still held by retired n2
      n1  cleared  nothing
      n2  unaware  log: 2
      n3  cleared  nothing


    """
}

test "a member that has just started again still ignores a retired node's election" {
  output = output_of(
    "elect n1; settle; retire n3; settle; crash n2; revive n2; hold n2; elect n3;"
      + "order 1 5 Ada; settle; report"
  )
  expect output == """
        2  n1 leads term 1
        5  n1 takes the retirement of n3 as entry 2
        8  n1 retires n3
        9  n2 crashes
        9  n2 comes back
        9  the network holds 1 message for n2
       11  n3 isn't elected
       11  n1 takes an order of 5.00 by customer 1 as entry 3

    Report at tick 15
      node  state    term  committed  orders  total
      n1    leader   1     3          1       5.00
      n2    up       1     3          1       5.00
      n3    retired  2     1          0       0.00
    Customer 1: not erased
      n1  log: 3
      n2  log: 3
      n3  nothing


    """
}
