// Changes of membership, from a script's text to what it prints.
import ./runs { cluster_after, last_report, output_of }
import ./stress

test "a spare stays empty, never stands, and holds up no erasure" {
  output = output_of(
    "set nodes 1; set spares 2; elect n1; order 7 1 Ada; elect n2; crash n3; erase 7; wait 99; report"
  )
  expect output.contains("n2 isn't elected")
  expect last_report(output) == """
      node  state   term  committed  orders  total
      n1    leader  1     4          1       1.00
      n2    spare   0     0          0       0.00
      n3    down    0     0          0       0.00
    Customer 7: erasure complete
      n1  cleared  nothing


    """
}

test "spares that aren't admitted change nothing in a run" (seed: u64) {
  steps = "set seed {seed}; network loss 20 repeats 20 delay 4; order 7 1 Ada; crash n1; erase 7;"
    + "crash n2; wait 90; revive n1; revive n2; settle"
  expect output_of("set spares 9; {steps}") == output_of(steps)
}

test "retiring a lost member lets an erasure complete, and the report says what its disk holds" {
  output = output_of(
    "set nodes 5; elect n1; order 7 1 Ada; settle; crash n5; crash n3; erase 7; retire n5; settle;"
      + "report; retire n3; settle; revive n3; report; dump n2"
  )
  expect output.contains("Customer 7: erasure not complete, waiting for n3\n")
  expect output.contains("n1 retires n3\n") and output.count(" retires ") == 2
  expect last_report(output) == """
      node  state    term  committed  orders  total
      n1    leader   1     6          1       1.00
      n2    up       1     6          1       1.00
      n3    retired  1     0          0       0.00
      n4    up       1     6          1       1.00
      n5    retired  1     2          1       1.00
    Customer 7: erasure complete, but still held by retired n3, n5
      n1  cleared  nothing
      n2  cleared  nothing
      n3  unaware  log: 2
      n4  cleared  nothing
      n5  unaware  log: 2


    n2's log
      1  term 1  new leader
      2  term 1  order 1.00, blank
      3  term 1  erase customer 7
      4  term 1  retire n5
      5  term 1  retire n3
      6  term 1  erasure of customer 7 complete


    """
}

test "a retirement counts for majorities before it's committed, even in a cluster of two" {
  expect output_of("set nodes 2; elect n1; settle; crash n2; retire n2")
    .ends_with("n1 retires n2\n")
}

test "a majority that's lost can't be retired" {
  output = output_of("elect n1; settle; crash n2; crash n3; retire n3; retire n2")
  expect output.contains("entry 2 isn't committed yet")
  expect output.ends_with("n1 refuses the retirement of n2, since a change may be under way\n")
}

test "a replaced retirement is undone, so an erasure waits for that member again" {
  output = output_of(
    "elect n1; order 7 1 Ada; settle; isolate n1; at n1 retire n3; elect n2; settle; heal; settle;"
      + "crash n3; elect n1; erase 7; settle; report"
  )
  expect output.contains("n1 takes the erasure") and not output.contains("retires")
  expect output.contains("Customer 7: erasure not complete, waiting for n3\n")
}

test "a retired node that believes that it leads is given no request, and isn't waited for" {
  output = output_of(
    "elect n1; order 7 1 Ada; settle; isolate n1; elect n2; retire n1; crash n3; at n2 erase 7;"
      + "crash n2; at leader order 7 2 Ada; revive n2; revive n3; settle; report"
  )
  expect output.contains("there's no leader to take an order") and not output.contains("settled")
  expect output.contains("  n1    retired  1 ")
}

test "a retired node is sent nothing, and its elections and probes don't unseat the leader" {
  cluster = cluster_after("elect n1; retire n3; {"elect n3; wait 60;".repeat(5)} order 7 1 Ada")
  expect cluster.machines[2].node.store.term > 5 and cluster.machines[2].node.store.log.size == 1
  expect cluster.machines[0].node.store.term == 1 and cluster.journal.count(" leads ") == 1
}

test "nor does its answer to a late update" {
  output = output_of("elect n1; settle; hold n3; retire n3; elect n3; release; wait 99; report")
  expect output.contains("the network holds 1 message") and output.contains("  n1    leader   1 ")
}

// Few runs have the timing for it. Of seeds 1 to 300, ten lose a request, and 66 is the first.
test "by way of a straggler it can cost a request, unless it's crashed or destroyed" {
  start = "set nodes 4; set seed 66; elect n1; settle; crash n3; {"order 7 1 Ada;".repeat(20)}"
    + "retire n4; wait 300; network loss 0 repeats 0 delay 40; revive n3"
  orders = "{"order 8 1 Bo;".repeat(20)} settle"
  expect output_of("{start}; {orders}").contains("is lost, since a new leader replaced its entry")

  stopped = output_of("{start}; {each("crash", "destroy")} n4; {orders}")
  expect stopped.count(" leads ") == 1 and not stopped.contains("is lost")
}

test "a node whose retirement was lost can lead those who had it" {
  output = output_of(
    "set nodes 5; elect n1; settle; isolate n1 n2; at n1 retire n5; wait 3; elect n5; heal; settle;"
      + "erase 7; settle"
  )
  expect output.ends_with("n5 calls the erasure of customer 7 complete\n")
  expect output.count(" leads ") == 2 and not output.contains("retires")
}

test "election timeouts shrink with the cluster" (seed: u64) {
  var lines = "set nodes 20; set seed {seed}; elect n1"
  for id in 2..20 { lines.add("; retire {name_of(id)}; crash {name_of(id)}") }
  expect cluster_after("{lines}; crash n1; wait 26").machines[1].node.store.term == 2

  // So does the time between probes, even after a restart.
  var cluster = cluster_after("{lines}; crash n2; crash n1; revive n1; wait 200")
  for _ in 0..300 {
    cluster.tick()
    _ = cluster.hold(1)
  }

  expect cluster.network.messages().size == 300 / 25
}

test "a newcomer is sent nothing until the tick that commits its admission" {
  start = "set spares 1; elect n1; settle; at n1 admit n4"
  expect output_of("{start}; wait 2; hold n4").ends_with("holds 0 messages for n4\n")
  expect output_of("{start}; wait 3; hold n4")
    .ends_with("    8  n1 admits n4\n    8  the network holds 1 message for n4\n")
}

test "a newcomer never stands while it's joining, and is promoted once it has its admission" {
  output = output_of(
    "set spares 1; elect n1; admit n4; wait 1; isolate n4; elect n4; wait 99; settle; report; heal;"
      + "settle; elect n4"
  )
  expect output.contains("  n4    joining  1     2 ") and not output.contains("hasn't settled")
  expect output.cut_text("heals\n").1?.count(" promotes n4\n") == 1
  expect output.ends_with("n4 leads term 2\n")
}

test "a node that's joining makes up no majority" {
  output = output_of("set spares 1; elect n1; admit n4; crash n3; crash n2; order 7 1 Ada")
  expect output.ends_with("entry 3 isn't committed yet\n") and not output.contains("promotes")
}

test "a newcomer that was sent the details has to confirm their erasure" {
  start = "set spares 1; elect n1; order 7 1 Ada; admit n4; wait 1; crash n4; erase 7; settle"
  expect output_of("{start}; report").contains("waiting for n4\n")
  expect output_of("{start}; revive n4; settle; report").contains(": erasure complete\n")
  expect output_of("{start}; retire n4; settle; report").contains("still held by retired n4\n")
}

// It needs n2 to commit anything, and has forgotten that n2's admission is committed.
test "a leader that starts again still sends to a node that it has promoted" {
  for ticks in 1..12 {
    output = output_of(
      "set nodes 1; set spares 1; elect n1; at n1 admit n2; wait {ticks}; crash n1; revive n1;"
        + "erase 7; settle; report"
    )
    expect output.contains(": erasure complete\n") and output.count(" promotes n2") == 1
  }
}

test "a straggler follows, and votes for, a member that it has never heard of" {
  output = output_of(
    "set spares 1; elect n1; order 7 1 Ada; crash n3; admit n4; settle; retire n2; crash n1;"
      + "revive n3; elect n4; erase 7; revive n1; settle; report"
  )
  expect output.contains("n4 leads term 2\n")
  expect output.contains("Customer 7: erasure complete, but still held by retired n2\n")
}

test "only a committed retirement lets a disk be destroyed" {
  node = each("n1", "n2", "n3", "n4")
  expect output_of("set spares 1; elect n1; settle; at n1 retire n3; wait 2; destroy {node}")
    .ends_with("{node} isn't retired, so its disk is kept\n")
}

test "a destroyed node is down and empty for good, though a late message has details for it" {
  output = output_of(
    "elect n1; order 7 1 Ada; snapshot n1; at n1 order 7 2 Ada; wait 1; hold n3; retire n3; erase 7;"
      + "settle; destroy n3; destroy n3; revive n3; recover; crash n3; elect n3; snapshot n3;"
      + "at n3 erase 8; admit n3; wait 1; dump n3; report"
  )
  expect output.count("n3's disk is destroyed\n") == 1
    and output.count("n3 is gone for good\n") == 2
  expect output.count("n3 is down\n") == 3 and output.contains("n3 isn't leading")
  expect output.contains("since it isn't a spare\n\nn3's log\n  empty\n")
  expect last_report(output) == """
      node  state      term  committed  orders  total
      n1    leader     1     6          2       3.00
      n2    up         1     6          2       3.00
      n3    destroyed  0     0          0       0.00
    Customer 7: erasure complete
      n1  cleared  nothing
      n2  cleared  nothing


    """
}

type Machine = Int where 1 <= it <= 6
type Ticks = Int where 1 <= it <= 4

type ChangeOrFault =
  | retire(Machine)
  | admit(Machine)
  | order
  | erase
  | elect(Machine)
  | isolate(Machine, Machine)
  | heal
  | restart(Machine)
  | crash(Machine)

type ChangesAndFaults = List<(ChangeOrFault, Ticks)> where it.size <= 40

// A made-up script retires only two nodes. These can replace them all, or leave only one.
test "whatever changes are tried, every erasure completes without the retired nodes" (
  events: ChangesAndFaults,
) {
  members = each(1, 2, 3, 4)
  var lines =
    "set nodes {members}; set spares {6 - members}; set snapshot-every 3; elect n1; settle"
  var customer = 1
  for (event, ticks) in events {
    line = match event {
      :retire(node) => "at leader retire n{node}"
      :admit(node) => "at leader admit n{node}"
      :order => "at leader order {customer} 1 Ada"
      :erase => "at leader erase {customer}"
      :elect(node) => "elect n{node}"
      :isolate(a, b) => "isolate n{a} n{b}"
      :heal => "heal"
      :restart(node) => "crash n{node}; revive n{node}"
      :crash(node) => "crash n{node}"
    }

    lines.add("; {line}; wait {ticks}")
    if event is :erase { customer += 1 }
  }

  for node in 1..=6 { lines.add("; destroy n{node}") }
  expect stress.check_finished(cluster_after("{lines}; recover; settle")) succeeds
}
