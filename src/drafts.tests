// Rewrites that meet a later erasure, a crash or a new snapshot, each with all that it prints.
import ./runs { output_of }

test "a draft carries on through a second erasure, and blanks that customer from then on" {
  output = output_of(
    "set nodes 1; set batch 1; set snapshot-every 100; elect n1; order 1 1.50 Ada;"
      + "order 2 2.50 Bo; order 3 3.50 Cleo; order 4 4.50 Dev; order 5 5.50 Edie;"
      + "order 6 6.50 Femi; snapshot n1; erase 1; wait 2; erase 6; wait 1; dump n1; settle; report"
  )
  expect output == """
        0  n1 leads term 1
        2  n1 takes an order of 1.50 by customer 1 as entry 2
        3  n1 takes an order of 2.50 by customer 2 as entry 3
        4  n1 takes an order of 3.50 by customer 3 as entry 4
        5  n1 takes an order of 4.50 by customer 4 as entry 5
        6  n1 takes an order of 5.50 by customer 5 as entry 6
        7  n1 takes an order of 6.50 by customer 6 as entry 7
        8  n1 saves snapshot 7
        8  n1 takes the erasure of customer 1 as entry 8
        9  n1 applies the erasure of customer 1
       11  n1 takes the erasure of customer 6 as entry 9
       12  n1 applies the erasure of customer 6

    n1's snapshot 7
      2  term 1  order 1.50 by customer 1, Ada
      3  term 1  order 2.50 by customer 2, Bo
      4  term 1  order 3.50 by customer 3, Cleo
      5  term 1  order 4.50 by customer 4, Dev
      6  term 1  order 5.50 by customer 5, Edie
      7  term 1  order 6.50 by customer 6, Femi
    n1's draft
      2  term 1  order 1.50, blank
      3  term 1  order 2.50 by customer 2, Bo
      4  term 1  order 3.50 by customer 3, Cleo
      5  term 1  order 4.50 by customer 4, Dev
    n1's log
      8  term 1  erase customer 1
      9  term 1  erase customer 6

       17  n1 is rid of customer 1's details
       18  n1 is rid of customer 6's details
       18  n1 calls the erasure of customer 1 complete
       19  n1 calls the erasure of customer 6 complete

    Report at tick 19
      node  state   term  committed  orders  total
      n1    leader  1     11         6       24.00
    Customer 1: erasure complete
      n1  cleared  nothing
    Customer 2: not erased
      n1  snapshot 7: 3
    Customer 3: not erased
      n1  snapshot 7: 4
    Customer 4: not erased
      n1  snapshot 7: 5
    Customer 5: not erased
      n1  snapshot 7: 6
    Customer 6: erasure complete
      n1  cleared  nothing


    """
}

test "a later erasure whose details are only in the log is done before the draft" {
  output = output_of(
    "set nodes 1; set batch 1; set snapshot-every 100; elect n1; order 1 1.50 Ada;"
      + "order 2 2.50 Bo; order 3 3.50 Cleo; order 4 4.50 Dev; order 5 5.50 Edie; snapshot n1;"
      + "order 6 6.50 Femi; order 6 6.50 Femi; erase 1; wait 2; erase 6; wait 1; dump n1; settle;"
      + "dump n1"
  )
  expect output == """
        0  n1 leads term 1
        2  n1 takes an order of 1.50 by customer 1 as entry 2
        3  n1 takes an order of 2.50 by customer 2 as entry 3
        4  n1 takes an order of 3.50 by customer 3 as entry 4
        5  n1 takes an order of 4.50 by customer 4 as entry 5
        6  n1 takes an order of 5.50 by customer 5 as entry 6
        7  n1 saves snapshot 6
        7  n1 takes an order of 6.50 by customer 6 as entry 7
        8  n1 takes an order of 6.50 by customer 6 as entry 8
        9  n1 takes the erasure of customer 1 as entry 9
       10  n1 applies the erasure of customer 1
       12  n1 takes the erasure of customer 6 as entry 10
       13  n1 applies the erasure of customer 6

    n1's snapshot 6
      2  term 1  order 1.50 by customer 1, Ada
      3  term 1  order 2.50 by customer 2, Bo
      4  term 1  order 3.50 by customer 3, Cleo
      5  term 1  order 4.50 by customer 4, Dev
      6  term 1  order 5.50 by customer 5, Edie
    n1's draft
      2  term 1  order 1.50, blank
      3  term 1  order 2.50 by customer 2, Bo
      4  term 1  order 3.50 by customer 3, Cleo
    n1's log
      7   term 1  order 6.50, blank
      8   term 1  order 6.50 by customer 6, Femi
      9   term 1  erase customer 1
      10  term 1  erase customer 6

       16  n1 is rid of customer 6's details
       17  n1 calls the erasure of customer 6 complete
       20  n1 is rid of customer 1's details
       21  n1 calls the erasure of customer 1 complete

    n1's snapshot 6
      2  term 1  order 1.50, blank
      3  term 1  order 2.50 by customer 2, Bo
      4  term 1  order 3.50 by customer 3, Cleo
      5  term 1  order 4.50 by customer 4, Dev
      6  term 1  order 5.50 by customer 5, Edie
    n1's log
      7   term 1  order 6.50, blank
      8   term 1  order 6.50, blank
      9   term 1  erase customer 1
      10  term 1  erase customer 6
      11  term 1  erasure of customer 6 complete
      12  term 1  erasure of customer 1 complete


    """
}

test "erasures of customers who never ordered each cost a draft one tick" {
  output = output_of(
    "set batch 1; set snapshot-every 100; elect n1; order 1 1.50 Ada; order 2 2.50 Bo;"
      + "order 2 2.50 Bo; order 2 2.50 Bo; order 2 2.50 Bo; order 2 2.50 Bo; order 2 2.50 Bo;"
      + "order 2 2.50 Bo; settle; snapshot n1; snapshot n2; snapshot n3; erase 1; erase 21;"
      + "erase 22; erase 23; erase 24; erase 25; erase 26; settle"
  )
  expect output == """
        2  n1 leads term 1
        2  n1 takes an order of 1.50 by customer 1 as entry 2
        6  n1 takes an order of 2.50 by customer 2 as entry 3
        9  n1 takes an order of 2.50 by customer 2 as entry 4
       12  n1 takes an order of 2.50 by customer 2 as entry 5
       15  n1 takes an order of 2.50 by customer 2 as entry 6
       18  n1 takes an order of 2.50 by customer 2 as entry 7
       21  n1 takes an order of 2.50 by customer 2 as entry 8
       24  n1 takes an order of 2.50 by customer 2 as entry 9
       28  n1 saves snapshot 9
       28  n2 saves snapshot 9
       28  n3 saves snapshot 9
       28  n1 takes the erasure of customer 1 as entry 10
       31  n1 applies the erasure of customer 1
       31  n1 takes the erasure of customer 21 as entry 11
       32  n2 applies the erasure of customer 1
       32  n3 applies the erasure of customer 1
       34  n1 applies the erasure of customer 21
       34  n1 takes the erasure of customer 22 as entry 12
       35  n2 applies the erasure of customer 21
       35  n3 applies the erasure of customer 21
       35  n1 is rid of customer 21's details
       35  n2 is rid of customer 21's details
       35  n3 is rid of customer 21's details
       37  n1 applies the erasure of customer 22
       37  n1 takes the erasure of customer 23 as entry 14
       38  n2 applies the erasure of customer 22
       38  n3 applies the erasure of customer 22
       38  n1 is rid of customer 22's details
       38  n2 is rid of customer 22's details
       38  n3 is rid of customer 22's details
       39  n1 calls the erasure of customer 21 complete
       41  n1 applies the erasure of customer 23
       41  n1 takes the erasure of customer 24 as entry 16
       42  n2 applies the erasure of customer 23
       42  n3 applies the erasure of customer 23
       42  n1 is rid of customer 23's details
       42  n2 is rid of customer 23's details
       42  n3 is rid of customer 23's details
       43  n1 calls the erasure of customer 22 complete
       44  n1 is rid of customer 1's details
       44  n2 is rid of customer 1's details
       44  n3 is rid of customer 1's details
       45  n1 applies the erasure of customer 24
       45  n1 takes the erasure of customer 25 as entry 18
       46  n2 applies the erasure of customer 24
       46  n3 applies the erasure of customer 24
       46  n1 is rid of customer 24's details
       46  n2 is rid of customer 24's details
       46  n3 is rid of customer 24's details
       47  n1 calls the erasure of customer 23 complete
       49  n1 applies the erasure of customer 25
       49  n1 takes the erasure of customer 26 as entry 21
       50  n2 applies the erasure of customer 25
       50  n3 applies the erasure of customer 25
       50  n1 is rid of customer 25's details
       50  n2 is rid of customer 25's details
       50  n3 is rid of customer 25's details
       51  n1 calls the erasure of customer 1 complete
       53  n1 calls the erasure of customer 24 complete
       55  n1 applies the erasure of customer 26
       56  n2 applies the erasure of customer 26
       56  n3 applies the erasure of customer 26
       56  n1 is rid of customer 26's details
       56  n2 is rid of customer 26's details
       56  n3 is rid of customer 26's details
       57  n1 calls the erasure of customer 25 complete
       60  n1 calls the erasure of customer 26 complete

    """
}

test "a draft of the older snapshot carries on, though only the newest has the next customer" {
  output = output_of(
    "set batch 1; set snapshot-every 100; elect n1; order 1 1.50 Ada; order 2 2.50 Bo;"
      + "order 2 2.50 Bo; order 2 2.50 Bo; order 2 2.50 Bo; order 2 2.50 Bo; settle; snapshot n1;"
      + "snapshot n2; snapshot n3; order 3 3.50 Cleo; order 2 2.50 Bo; settle; snapshot n1;"
      + "snapshot n2; snapshot n3; erase 1; erase 3; report; settle; report"
  )
  expect output == """
        2  n1 leads term 1
        2  n1 takes an order of 1.50 by customer 1 as entry 2
        6  n1 takes an order of 2.50 by customer 2 as entry 3
        9  n1 takes an order of 2.50 by customer 2 as entry 4
       12  n1 takes an order of 2.50 by customer 2 as entry 5
       15  n1 takes an order of 2.50 by customer 2 as entry 6
       18  n1 takes an order of 2.50 by customer 2 as entry 7
       22  n1 saves snapshot 7
       22  n2 saves snapshot 7
       22  n3 saves snapshot 7
       22  n1 takes an order of 3.50 by customer 3 as entry 8
       25  n1 takes an order of 2.50 by customer 2 as entry 9
       29  n1 saves snapshot 9
       29  n2 saves snapshot 9
       29  n3 saves snapshot 9
       29  n1 takes the erasure of customer 1 as entry 10
       32  n1 applies the erasure of customer 1
       32  n1 takes the erasure of customer 3 as entry 11
       33  n2 applies the erasure of customer 1
       33  n3 applies the erasure of customer 1
       35  n1 applies the erasure of customer 3

    Report at tick 35
      node  state   term  committed  orders  total
      n1    leader  1     11         8       20.00
      n2    up      1     10         8       20.00
      n3    up      1     10         8       20.00
    Customer 1: erasure not complete, waiting for n1, n2, n3
      n1  rewriting  snapshot 7: 2; snapshot 9: 2
      n2  rewriting  snapshot 7: 2; snapshot 9: 2
      n3  rewriting  snapshot 7: 2; snapshot 9: 2
    Customer 2: not erased
      n1  snapshot 7: 3, 4, 5, 6, 7; snapshot 9: 3, 4, 5, 6, 7, 9; draft: 3, 4
      n2  snapshot 7: 3, 4, 5, 6, 7; snapshot 9: 3, 4, 5, 6, 7, 9; draft: 3, 4
      n3  snapshot 7: 3, 4, 5, 6, 7; snapshot 9: 3, 4, 5, 6, 7, 9; draft: 3, 4
    Customer 3: erasure not complete, waiting for n1, n2, n3
      n1  rewriting  snapshot 9: 8
      n2  unaware    snapshot 9: 8
      n3  unaware    snapshot 9: 8

       36  n2 applies the erasure of customer 3
       36  n3 applies the erasure of customer 3
       49  n1 is rid of customer 1's details
       49  n2 is rid of customer 1's details
       49  n3 is rid of customer 1's details
       50  n1 is rid of customer 3's details
       50  n2 is rid of customer 3's details
       50  n3 is rid of customer 3's details
       53  n1 calls the erasure of customer 1 complete
       55  n1 calls the erasure of customer 3 complete

    Report at tick 56
      node  state   term  committed  orders  total
      n1    leader  1     13         8       20.00
      n2    up      1     13         8       20.00
      n3    up      1     13         8       20.00
    Customer 1: erasure complete
      n1  cleared  nothing
      n2  cleared  nothing
      n3  cleared  nothing
    Customer 2: not erased
      n1  snapshot 7: 3, 4, 5, 6, 7; snapshot 9: 3, 4, 5, 6, 7, 9
      n2  snapshot 7: 3, 4, 5, 6, 7; snapshot 9: 3, 4, 5, 6, 7, 9
      n3  snapshot 7: 3, 4, 5, 6, 7; snapshot 9: 3, 4, 5, 6, 7, 9
    Customer 3: erasure complete
      n1  cleared  nothing
      n2  cleared  nothing
      n3  cleared  nothing


    """
}

test "a crash still discards the draft" {
  output = output_of(
    "set nodes 1; set batch 1; set snapshot-every 100; elect n1; order 1 1.50 Ada;"
      + "order 2 2.50 Bo; order 3 3.50 Cleo; order 4 4.50 Dev; order 5 5.50 Edie;"
      + "order 6 6.50 Femi; snapshot n1; erase 1; wait 2; erase 6; wait 1; crash n1; revive n1;"
      + "elect n1; dump n1; settle"
  )
  expect output == """
        0  n1 leads term 1
        2  n1 takes an order of 1.50 by customer 1 as entry 2
        3  n1 takes an order of 2.50 by customer 2 as entry 3
        4  n1 takes an order of 3.50 by customer 3 as entry 4
        5  n1 takes an order of 4.50 by customer 4 as entry 5
        6  n1 takes an order of 5.50 by customer 5 as entry 6
        7  n1 takes an order of 6.50 by customer 6 as entry 7
        8  n1 saves snapshot 7
        8  n1 takes the erasure of customer 1 as entry 8
        9  n1 applies the erasure of customer 1
       11  n1 takes the erasure of customer 6 as entry 9
       12  n1 applies the erasure of customer 6
       13  n1 crashes in the middle of a rewrite
       13  n1 comes back
       13  n1 leads term 2

    n1's snapshot 7
      2  term 1  order 1.50 by customer 1, Ada
      3  term 1  order 2.50 by customer 2, Bo
      4  term 1  order 3.50 by customer 3, Cleo
      5  term 1  order 4.50 by customer 4, Dev
      6  term 1  order 5.50 by customer 5, Edie
      7  term 1  order 6.50 by customer 6, Femi
    n1's draft
      2  term 1  order 1.50, blank
      3  term 1  order 2.50 by customer 2, Bo
    n1's log
      8   term 1  erase customer 1
      9   term 1  erase customer 6
      10  term 2  new leader

       21  n1 is rid of customer 1's details
       22  n1 is rid of customer 6's details
       22  n1 calls the erasure of customer 1 complete
       23  n1 calls the erasure of customer 6 complete

    """
}

test "a new snapshot still discards the draft" {
  output = output_of(
    "set nodes 1; set batch 1; set snapshot-every 100; elect n1; order 1 1.50 Ada;"
      + "order 2 2.50 Bo; order 3 3.50 Cleo; order 4 4.50 Dev; order 5 5.50 Edie;"
      + "order 6 6.50 Femi; snapshot n1; erase 1; wait 2; erase 6; wait 1; snapshot n1; wait 1;"
      + "dump n1; settle"
  )
  expect output == """
        0  n1 leads term 1
        2  n1 takes an order of 1.50 by customer 1 as entry 2
        3  n1 takes an order of 2.50 by customer 2 as entry 3
        4  n1 takes an order of 3.50 by customer 3 as entry 4
        5  n1 takes an order of 4.50 by customer 4 as entry 5
        6  n1 takes an order of 5.50 by customer 5 as entry 6
        7  n1 takes an order of 6.50 by customer 6 as entry 7
        8  n1 saves snapshot 7
        8  n1 takes the erasure of customer 1 as entry 8
        9  n1 applies the erasure of customer 1
       11  n1 takes the erasure of customer 6 as entry 9
       12  n1 applies the erasure of customer 6
       13  n1 saves snapshot 9

    n1's snapshot 7
      2  term 1  order 1.50 by customer 1, Ada
      3  term 1  order 2.50 by customer 2, Bo
      4  term 1  order 3.50 by customer 3, Cleo
      5  term 1  order 4.50 by customer 4, Dev
      6  term 1  order 5.50 by customer 5, Edie
      7  term 1  order 6.50 by customer 6, Femi
    n1's snapshot 9
      2  term 1  order 1.50, blank
      3  term 1  order 2.50 by customer 2, Bo
      4  term 1  order 3.50 by customer 3, Cleo
      5  term 1  order 4.50 by customer 4, Dev
      6  term 1  order 5.50 by customer 5, Edie
      7  term 1  order 6.50, blank
      8  term 1  erase customer 1
      9  term 1  erase customer 6
    n1's draft
      2  term 1  order 1.50, blank
    n1's log
      empty

       21  n1 is rid of customer 1's details
       22  n1 is rid of customer 6's details
       22  n1 calls the erasure of customer 1 complete
       23  n1 calls the erasure of customer 6 complete

    """
}

test "a rewrite that's interrupted starts again from the snapshot" {
  output = output_of(
    "set batch 2; elect n1; order 1 19.99 Ada; order 2 5.00 Bo; order 1 42.50 Ada; settle;"
      + "snapshot n2; order 1 7.25 Ada; interrupt n2 2; erase 1; settle; dump n2; report;"
      + "revive n2; dump n2; settle; report"
  )
  expect output == """
        2  n1 leads term 1
        2  n1 takes an order of 19.99 by customer 1 as entry 2
        5  n1 takes an order of 5.00 by customer 2 as entry 3
        8  n1 takes an order of 42.50 by customer 1 as entry 4
       12  n2 saves snapshot 4
       12  n1 takes an order of 7.25 by customer 1 as entry 5
       15  n1 takes the erasure of customer 1 as entry 6
       18  n1 applies the erasure of customer 1
       19  n2 applies the erasure of customer 1
       19  n3 applies the erasure of customer 1
       20  n2 crashes in the middle of a rewrite
       22  n1 is rid of customer 1's details
       22  n3 is rid of customer 1's details

    n2's snapshot 4
      2  term 1  order 19.99 by customer 1, Ada
      3  term 1  order 5.00 by customer 2, Bo
      4  term 1  order 42.50 by customer 1, Ada
    n2's draft
      2  term 1  order 19.99, blank
      3  term 1  order 5.00 by customer 2, Bo
    n2's log
      5  term 1  order 7.25, blank
      6  term 1  erase customer 1


    Report at tick 24
      node  state   term  committed  orders  total
      n1    leader  1     6          4       74.74
      n2    down    1     6          4       74.74
      n3    up      1     6          4       74.74
    Customer 1: erasure not complete, waiting for n2
      n1  cleared    nothing
      n2  rewriting  snapshot 4: 2, 4
      n3  cleared    nothing
    Customer 2: not erased
      n1  log: 3
      n2  snapshot 4: 3; draft: 3
      n3  log: 3

       24  n2 comes back

    n2's snapshot 4
      2  term 1  order 19.99 by customer 1, Ada
      3  term 1  order 5.00 by customer 2, Bo
      4  term 1  order 42.50 by customer 1, Ada
    n2's log
      5  term 1  order 7.25, blank
      6  term 1  erase customer 1

       28  n2 is rid of customer 1's details
       32  n1 calls the erasure of customer 1 complete

    Report at tick 33
      node  state   term  committed  orders  total
      n1    leader  1     7          4       74.74
      n2    up      1     7          4       74.74
      n3    up      1     7          4       74.74
    Customer 1: erasure complete
      n1  cleared  nothing
      n2  cleared  nothing
      n3  cleared  nothing
    Customer 2: not erased
      n1  log: 3
      n2  snapshot 4: 3
      n3  log: 3


    """
}
