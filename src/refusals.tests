// Requests that a leader refuses: orders whose number an erasure bars, and changes out of turn.
import ./runs { orders_in_books, output_of }

const refusal = "refuses an order of 42.50 by customer 7, whose number an erasure bars\n"

test "a leader refuses an erased customer's order at once, and uses no entry for it" {
  output = output_of(
    "elect n1; order 7 19.99 Ada; erase 7; settle; order 7 42.50 Ada; at n2 order 7 42.50 Ada;"
      + "order 8 5.00 Bo; erase 7"
  )
  expect output.cut_text("complete\n").1 == """
       15  n1 refuses an order of 42.50 by customer 7, whose number an erasure bars
       15  n2 isn't leading, so it can't take an order of 42.50 by customer 7
       15  n1 takes an order of 5.00 by customer 8 as entry 5
       18  n1 takes the erasure of customer 7 as entry 6

    """
}

test "a refusal isn't a write" {
  output = output_of("elect n1; erase 7; settle; crash n1 at write 1; order 7 42.50 Ada")
  expect output.ends_with("n1 {refusal}")
}

test "an erasure bars orders before it's committed" {
  output = output_of(
    "elect n1; settle; at n1 order 7 19.99 Ada; at n1 erase 7; at leader order 7 42.50 Ada;"
      + "settle; dump n2"
  )
  expect output.contains("    5  n1 {refusal}")
  expect orders_in_books(output, "n2") == ["19.99, blank"]
}

test "an erasure still bars orders from a snapshot, after a crash and under a new leader" {
  output = output_of(
    "elect n1; erase 7; settle; snapshot n2; crash n2; revive n2; crash n1; elect n2;"
      + "order 7 42.50 Ada; order 8 5.00 Bo"
  )
  expect output.ends_with("n2 {refusal}   13  n2 takes an order of 5.00 by customer 8 as entry 5\n")
}

test "a lost erasure bars nothing once its entry is replaced" {
  output = output_of(
    "elect n1; settle; isolate n1; at n1 erase 7; at n1 order 7 42.50 Ada; elect n2; settle;"
      + "heal; settle; elect n1; order 7 19.99 Ada; settle; dump n1"
  )
  expect output.contains("    5  n1 {refusal}")
  expect orders_in_books(output, "n1") == ["19.99 by customer 7, Ada"]
}

test "a stale leader that knows nothing of an erasure takes the order, which is then lost" {
  output = output_of(
    "elect n1; settle; isolate n1; elect n2; erase 7; at n1 order 7 42.50 Ada; heal; settle;"
      + "dump n1"
  )
  expect output.contains("   10  n1 takes an order of 42.50 by customer 7 as entry 2\n")
  expect orders_in_books(output, "n1").is_empty()
}

test "an erasure goes by number, may be repeated, and bars a number that never ordered" {
  output = output_of(
    "elect n1; order 7 0 Ada; order 8 2.50 Ada; erase 7; erase 7; settle; erase 7; erase 9;"
      + "order 9 1 Cleo; settle; report; dump n3"
  )
  expect output == """
        2  n1 leads term 1
        2  n1 takes an order of 0.00 by customer 7 as entry 2
        5  n1 takes an order of 2.50 by customer 8 as entry 3
        8  n1 takes the erasure of customer 7 as entry 4
       11  n1 applies the erasure of customer 7
       11  n1 takes the erasure of customer 7 as entry 5
       12  n2 applies the erasure of customer 7
       12  n3 applies the erasure of customer 7
       13  n1 is rid of customer 7's details
       13  n2 is rid of customer 7's details
       13  n3 is rid of customer 7's details
       17  n1 calls the erasure of customer 7 complete
       18  n1 takes the erasure of customer 7 as entry 7
       21  n1 takes the erasure of customer 9 as entry 8
       24  n1 applies the erasure of customer 9
       24  n1 refuses an order of 1.00 by customer 9, whose number an erasure bars
       25  n2 applies the erasure of customer 9
       25  n3 applies the erasure of customer 9
       25  n1 is rid of customer 9's details
       25  n2 is rid of customer 9's details
       25  n3 is rid of customer 9's details
       29  n1 calls the erasure of customer 9 complete

    Report at tick 30
      node  state   term  committed  orders  total
      n1    leader  1     9          2       2.50
      n2    up      1     9          2       2.50
      n3    up      1     9          2       2.50
    Customer 7: erasure complete
      n1  cleared  nothing
      n2  cleared  nothing
      n3  cleared  nothing
    Customer 8: not erased
      n1  log: 3
      n2  log: 3
      n3  log: 3
    Customer 9: erasure complete
      n1  cleared  nothing
      n2  cleared  nothing
      n3  cleared  nothing


    n3's log
      1  term 1  new leader
      2  term 1  order 0.00, blank
      3  term 1  order 2.50 by customer 8, Ada
      4  term 1  erase customer 7
      5  term 1  erase customer 7
      6  term 1  erasure of customer 7 complete
      7  term 1  erase customer 7
      8  term 1  erase customer 9
      9  term 1  erasure of customer 9 complete


    """
}

test "a change is refused for the first reason that applies" {
  output = output_of(
    "set spares 2; elect n1; at n1 admit n4; retire n1; retire n4; admit n2; at n2 retire n3;"
      + "crash n3; at leader retire n3; at n1 admit n4; retire n3; admit n3; elect n5; report"
  )
  expect output == """
        2  n1 leads term 1
        2  n1 refuses the admission of n4, since a change may be under way
        4  n1 refuses the retirement of n1, since it's the leader
        4  n1 refuses the retirement of n4, since it isn't a member
        4  n1 refuses the admission of n2, since it isn't a spare
        4  n2 isn't leading, so it can't take the retirement of n3
        4  n3 crashes
        4  n1 takes the retirement of n3 as entry 2
        4  n1 refuses the admission of n4, since a change may be under way
        7  n1 retires n3
        7  n1 refuses the retirement of n3, since it isn't a member
        7  n1 refuses the admission of n3, since it isn't a spare
        9  n5 isn't elected

    Report at tick 9
      node  state    term  committed  orders  total
      n1    leader   1     2          0       0.00
      n2    up       1     2          0       0.00
      n3    retired  1     0          0       0.00
      n4    spare    0     0          0       0.00
      n5    spare    0     0          0       0.00


    """
}
