// Retirements: those that are committed, those that are lost, and the nodes that they leave
// running.
import ./cluster { Cluster }
import ./members { name_of }
import ./messages { Body, Message }
import ./network { Conditions }
import ./node { Node }
import ./runs { cluster_after, finishes_within, last_report, output_of }
import ./stress

// Retiring a member, and destroying its disk.

test "a lost member is retired, replaced and destroyed" {
  output = output_of(
    "set spares 1; set snapshot-every 100; elect n1; order 7 19.99 Ada; order 8 5.00 Bo;"
      + "settle; crash n3; erase 7; settle; retire n3; settle; report; admit n4; settle;"
      + "destroy n3; report; dump n4"
  )
  expect output == """
        2  n1 leads term 1
        2  n1 takes an order of 19.99 by customer 7 as entry 2
        5  n1 takes an order of 5.00 by customer 8 as entry 3
        9  n3 crashes
        9  n1 takes the erasure of customer 7 as entry 4
       12  n1 applies the erasure of customer 7
       13  n2 applies the erasure of customer 7
       14  n1 is rid of customer 7's details
       14  n2 is rid of customer 7's details
       16  n1 takes the retirement of n3 as entry 5
       19  n1 retires n3
       19  n1 calls the erasure of customer 7 complete

    Report at tick 20
      node  state    term  committed  orders  total
      n1    leader   1     6          2       24.99
      n2    up       1     6          2       24.99
      n3    retired  1     3          2       24.99
      n4    spare    0     0          0       0.00
    Customer 7: erasure complete, but still held by retired n3
      n1  cleared  nothing
      n2  cleared  nothing
      n3  unaware  log: 2
    Customer 8: not erased
      n1  log: 3
      n2  log: 3
      n3  log: 3

       20  n1 takes the admission of n4 as entry 7
       23  n1 admits n4
       24  n4 applies the erasure of customer 7
       24  n4 is rid of customer 7's details
       29  n1 promotes n4
       30  n3's disk is destroyed

    Report at tick 30
      node  state      term  committed  orders  total
      n1    leader     1     8          2       24.99
      n2    up         1     8          2       24.99
      n3    destroyed  0     0          0       0.00
      n4    up         1     8          2       24.99
    Customer 7: erasure complete
      n1  cleared  nothing
      n2  cleared  nothing
      n4  cleared  nothing
    Customer 8: not erased
      n1  log: 3
      n2  log: 3
      n4  log: 3


    n4's log
      1  term 1  new leader
      2  term 1  order 19.99, blank
      3  term 1  order 5.00 by customer 8, Bo
      4  term 1  erase customer 7
      5  term 1  retire n3
      6  term 1  erasure of customer 7 complete
      7  term 1  admit n4
      8  term 1  promote n4


    """
}

test "retiring a lost member lets an erasure complete, and the report says what its disk holds" {
  output = output_of(
    "set nodes 5; elect n1; order 7 1 Ada; settle; crash n5; crash n3; erase 7; retire n5; settle;"
      + "report; retire n3; settle; revive n3; report; dump n2"
  )
  expect output.contains("Customer 7: erasure not complete, waiting for n3\n")
  expect output.contains("n1 retires n3\n") and output.count(" retires ") == 2
  expect last_report(output) == """
      node  state    term  committed  orders  total
      n1    leader   1     6          1       1.00
      n2    up       1     6          1       1.00
      n3    retired  1     0          0       0.00
      n4    up       1     6          1       1.00
      n5    retired  1     2          1       1.00
    Customer 7: erasure complete, but still held by retired n3, n5
      n1  cleared  nothing
      n2  cleared  nothing
      n3  unaware  log: 2
      n4  cleared  nothing
      n5  unaware  log: 2


    n2's log
      1  term 1  new leader
      2  term 1  order 1.00, blank
      3  term 1  erase customer 7
      4  term 1  retire n5
      5  term 1  retire n3
      6  term 1  erasure of customer 7 complete


    """
}

test "a retirement counts for majorities before it's committed, even in a cluster of two" {
  expect output_of("set nodes 2; elect n1; settle; crash n2; retire n2")
    .ends_with("n1 retires n2\n")
}

test "a retirement waits for a majority of those who are left" {
  output = output_of(
    "elect n1; order 7 19.99 Ada; settle; crash n2; crash n3; at n1 retire n3; wait 30;"
      + "destroy n3; report; revive n2; erase 7; settle; report"
  )
  expect output == """
        2  n1 leads term 1
        2  n1 takes an order of 19.99 by customer 7 as entry 2
        6  n2 crashes
        6  n3 crashes
        6  n1 takes the retirement of n3 as entry 3
       36  n3 isn't retired, so its disk is kept

    Report at tick 36
      node  state   term  committed  orders  total
      n1    leader  1     2          1       19.99
      n2    down    1     2          1       19.99
      n3    down    1     2          1       19.99
    Customer 7: not erased
      n1  log: 2
      n2  log: 2
      n3  log: 2

       36  n2 comes back
       36  n1 takes the erasure of customer 7 as entry 4
       38  n1 retires n3
       39  n1 applies the erasure of customer 7
       40  n2 applies the erasure of customer 7
       41  n1 is rid of customer 7's details
       41  n2 is rid of customer 7's details
       45  n1 calls the erasure of customer 7 complete

    Report at tick 46
      node  state    term  committed  orders  total
      n1    leader   1     5          1       19.99
      n2    up       1     5          1       19.99
      n3    retired  1     2          1       19.99
    Customer 7: erasure complete, but still held by retired n3
      n1  cleared  nothing
      n2  cleared  nothing
      n3  unaware  log: 2


    """
}

test "a majority that's lost can't be retired" {
  output = output_of("elect n1; settle; crash n2; crash n3; retire n3; retire n2")
  expect output.contains("entry 2 isn't committed yet")
  expect output.ends_with("n1 refuses the retirement of n2, since a change may be under way\n")
}

test "only a committed retirement lets a disk be destroyed" {
  node = each("n1", "n2", "n3", "n4")
  expect output_of("set spares 1; elect n1; settle; at n1 retire n3; wait 2; destroy {node}")
    .ends_with("{node} isn't retired, so its disk is kept\n")
}

test "a destroyed node is down and empty for good, though a late message has details for it" {
  output = output_of(
    "elect n1; order 7 1 Ada; snapshot n1; at n1 order 7 2 Ada; wait 1; hold n3; retire n3; erase 7;"
      + "settle; destroy n3; destroy n3; revive n3; recover; crash n3; elect n3; snapshot n3;"
      + "at n3 erase 8; admit n3; wait 1; dump n3; report"
  )
  expect output.count("n3's disk is destroyed\n") == 1
    and output.count("n3 is gone for good\n") == 2
  expect output.count("n3 is down\n") == 3 and output.contains("n3 isn't leading")
  expect output.contains("since it isn't a spare\n\nn3's log\n  empty\n")
  expect last_report(output) == """
      node  state      term  committed  orders  total
      n1    leader     1     6          2       3.00
      n2    up         1     6          2       3.00
      n3    destroyed  0     0          0       0.00
    Customer 7: erasure complete
      n1  cleared  nothing
      n2  cleared  nothing


    """
}

type Machine = Int where 1 <= it <= 6

type Pause = Int where 1 <= it <= 4

type ChangeOrFault =
  | retire(Machine)
  | admit(Machine)
  | order
  | erase
  | elect(Machine)
  | isolate(Machine, Machine)
  | heal
  | restart(Machine)
  | crash(Machine)

type ChangesAndFaults = List<(ChangeOrFault, Pause)> where it.size <= 40

// A made-up script retires only two nodes. These can replace them all, or leave only one.
test "whatever changes are tried, every erasure completes without the retired nodes" (
  events: ChangesAndFaults,
) {
  members = each(1, 2, 3, 4)
  var lines =
    "set nodes {members}; set spares {6 - members}; set snapshot-every 3; elect n1; settle"
  var customer = 1
  for (event, ticks) in events {
    line = match event {
      :retire(node) => "at leader retire n{node}"
      :admit(node) => "at leader admit n{node}"
      :order => "at leader order {customer} 1 Ada"
      :erase => "at leader erase {customer}"
      :elect(node) => "elect n{node}"
      :isolate(a, b) => "isolate n{a} n{b}"
      :heal => "heal"
      :restart(node) => "crash n{node}; revive n{node}"
      :crash(node) => "crash n{node}"
    }

    lines.add("; {line}; wait {ticks}")
    if event is :erase { customer += 1 }
  }

  for node in 1..=6 { lines.add("; destroy n{node}") }
  expect stress.check_finished(cluster_after("{lines}; recover; settle")) succeeds
}

// Retirements that are lost with their leader.

test "a replaced retirement is undone, so an erasure waits for that member again" {
  output = output_of(
    "elect n1; order 7 1 Ada; settle; isolate n1; at n1 retire n3; elect n2; settle; heal; settle;"
      + "crash n3; elect n1; erase 7; settle; report"
  )
  expect output.contains("n1 takes the erasure") and not output.contains("retires")
  expect output.contains("Customer 7: erasure not complete, waiting for n3\n")
}

test "a node whose retirement was lost can lead those who had it" {
  output = output_of(
    "set nodes 5; elect n1; settle; isolate n1 n2; at n1 retire n5; wait 3; elect n5; heal; settle;"
      + "erase 7; settle"
  )
  expect output.ends_with("n5 calls the erasure of customer 7 complete\n")
  expect output.count(" leads ") == 2 and not output.contains("retires")
}

test "a newcomer votes for the node whose lost retirement it holds" {
  output = output_of(
    "set spares 1; elect n1; order 1 5 Ada; order 2 5 Bo; admit n4; isolate n1 n4;"
      + "at n1 retire n2; elect n2; retire n1; retire n3; heal; wait 1; crash n4; erase 1;"
      + "crash n2; destroy n1; destroy n3; wait 1; recover; elect n2; settle; report; dump n4"
  )
  expect output == """
        2  n1 leads term 1
        2  n1 takes an order of 5.00 by customer 1 as entry 2
        5  n1 takes an order of 5.00 by customer 2 as entry 3
        8  n1 takes the admission of n4 as entry 4
       11  n1 admits n4
       11  the network cuts off n1, n4
       11  n1 takes the retirement of n2 as entry 5
       13  n2 leads term 2
       15  n2 takes the retirement of n1 as entry 6
       18  n2 retires n1
       18  n2 takes the retirement of n3 as entry 7
       19  n2 retires n3
       19  the network heals
       20  n4 crashes
       20  n2 takes the erasure of customer 1 as entry 8
       21  n2 applies the erasure of customer 1
       21  n2 crashes in the middle of a rewrite
       21  n1's disk is destroyed
       21  n3's disk is destroyed
       22  all faults end
       22  n2 comes back
       22  n4 comes back, having missed 1 erasure
       24  n2 leads term 3
       24  n2 is rid of customer 1's details
       25  n4 applies the erasure of customer 1
       26  n4 is rid of customer 1's details
       34  n2 promotes n4
       34  n2 calls the erasure of customer 1 complete
       34  n2 saves snapshot 11
       35  n4 saves snapshot 11

    Report at tick 35
      node  state      term  committed  orders  total
      n1    destroyed  0     0          0       0.00
      n2    leader     3     11         2       10.00
      n3    destroyed  0     0          0       0.00
      n4    up         3     11         2       10.00
    Customer 1: erasure complete
      n2  cleared  nothing
      n4  cleared  nothing
    Customer 2: not erased
      n2  snapshot 11: 3
      n4  snapshot 11: 3


    n4's snapshot 11
      2   term 1  order 5.00, blank
      3   term 1  order 5.00 by customer 2, Bo
      4   term 1  admit n4
      6   term 2  retire n1
      7   term 2  retire n3
      8   term 2  erase customer 1
      9   term 2  promote n4
      11  term 3  erasure of customer 1 complete
    n4's log
      empty


    """
}

test "a newcomer that holds its only voter's lost retirement still lets it lead" {
  output = output_of(
    "set seed {each(1..=8)}; set spares 1; elect n1; order 1 5 Ada; order 2 5 Bo; admit n4;"
      + "isolate n1 n4; at n1 retire n2; elect n2; retire n1; retire n3; heal; wait 1; crash n4;"
      + "erase 1; crash n2; wait 1; recover; wait 20000; report"
  )
  expect output.contains("Customer 1: erasure complete, but still held by retired n1, n3\n")
}

test "a deposed leader votes for the node whose lost retirement it holds, and they retire the third" {
  output = output_of(
    "elect n1; order 1 5 Ada; settle; isolate n1; at n1 retire n3; elect n3; erase 1;"
      + "crash n2; crash n3; wait 1; revive n3; heal; elect n3; retire n2; settle; report"
  )
  expect output == """
        2  n1 leads term 1
        2  n1 takes an order of 5.00 by customer 1 as entry 2
        6  the network cuts off n1
        6  n1 takes the retirement of n3 as entry 3
        8  n3 leads term 2
        8  n3 takes the erasure of customer 1 as entry 4
       11  n3 applies the erasure of customer 1
       11  n2 crashes
       11  n3 crashes in the middle of a rewrite
       12  n3 comes back
       12  the network heals
       14  n3 leads term 3
       14  n3 is rid of customer 1's details
       15  n1 applies the erasure of customer 1
       16  n1 is rid of customer 1's details
       20  n3 takes the retirement of n2 as entry 6
       23  n3 retires n2
       23  n3 calls the erasure of customer 1 complete

    Report at tick 24
      node  state    term  committed  orders  total
      n1    up       3     7          1       5.00
      n2    retired  2     3          1       5.00
      n3    leader   3     7          1       5.00
    Customer 1: erasure complete, but still held by retired n2
      n1  cleared  nothing
      n2  unaware  log: 2
      n3  cleared  nothing


    """
}

test "two nodes of three replace the third, though one holds the other's lost retirement" {
  output = output_of(
    "set seed {each(1..=8)}; elect n1; order 1 5 Ada; settle; isolate n1; at n1 retire n3; elect n3;"
      + "erase 1; crash n2; crash n3; wait 1; revive n3; heal; wait 20000; retire n2; settle; report"
  )
  expect output.contains("n3 retires n2\n")
  expect output.contains("Customer 1: erasure complete, but still held by retired n2\n")
}

test "two retirements that were never committed don't stall a slow network" {
  set_time_limit(120s)
  output = output_of(
    "set seed {each(1..=8)}; elect n1; order 1 5 Ada; isolate n1; at n1 retire n2; elect n2;"
      + "{"order 2 5 Bo;".repeat(50)} erase 1; at n2 retire n3; crash n2; wait 1; recover;"
      + "network loss 0 repeats 0 delay 100; wait 20000; report"
  )
  expect output.contains("Customer 1: erasure complete")
}

test "a lost retirement doesn't stall a slow network, though its holder's only other voter is down" {
  output = output_of(
    "set seed {each(1..=8)}; elect n1; order 1 5 Ada; settle; isolate n1; at n1 retire n3; elect n3;"
      + "erase 1; crash n2; crash n3; wait 1; revive n3; heal;"
      + "network loss 0 repeats 0 delay 100; wait 3000; retire n2; wait 1000; report"
  )
  expect output.contains("Customer 1: erasure complete, but still held by retired n2\n")
}

type Pick = Int where 0 <= it <= 4

type Ticks = Int where 1 <= it <= 8

// A leader is asked to retire a node, as the network cuts it off with one companion or alone. Then
// that node or another stands.
data Contest { companion: Pick, leaver: Pick, rival: Pick?, ticks: Ticks }

type Contests = List<Contest> where it.size <= 5

// A script in which retirements are lost, committed and left undecided.
fn contested(members: Int, contests: [Contest]) -> Text {
  var lines = "set nodes {members}; set batch 1; elect n1; order 1 5 Ada; erase 1", leader = "n1"
  for contest in contests {
    leaver = name_of(contest.leaver % members)
    rival = name_of((contest.rival else contest.leaver) % members)
    lines.add("; isolate {leader} {name_of(contest.companion % members)}")
    lines.add(
      "; at {leader} retire {leaver}; wait {contest.ticks}; elect {rival}; wait {contest.ticks}"
    )
    leader = rival
  }

  lines
}

// What a node says when another stands, in a term that's new to both.
fn answer_to(candidate: Node, take voter: Node) -> Body? {
  term = max(candidate.store.term, voter.store.term) + 1
  body = Body.vote_request(candidate.store.last())
  voter.receive(Message { from: candidate.id(), to: voter.id(), term, body })?.body
}

fn with_latest_log(cluster: Cluster) -> Node {
  latest = cluster.machines.max_by(
    each => (each.node.store.last().term, each.node.store.last().number)
  ) else panic("a cluster has a node")
  latest.node
}

test "whatever retirements were lost, every node would vote for the one with the latest log" (
  contests: Contests,
) {
  cluster = cluster_after(contested(each(3, 4, 5), contests))
  latest = with_latest_log(cluster)
  for machine in cluster.machines {
    if machine.node.id() != latest.id() { expect answer_to(latest, machine.node) == Body.vote }
  }
}

// Retired nodes that are left running.

test "a retired node that believes that it leads is given no request, and isn't waited for" {
  output = output_of(
    "elect n1; order 7 1 Ada; settle; isolate n1; elect n2; retire n1; crash n3; at n2 erase 7;"
      + "crash n2; at leader order 7 2 Ada; revive n2; revive n3; settle; report"
  )
  expect output.contains("there's no leader to take an order") and not output.contains("settled")
  expect output.contains("  n1    retired  1 ")
}

test "a retired node is sent nothing, and its elections and probes don't unseat the leader" {
  cluster = cluster_after("elect n1; retire n3; {"elect n3; wait 60;".repeat(5)} order 7 1 Ada")
  expect cluster.machines[2].node.store.term > 5 and cluster.machines[2].node.store.log.size == 1
  expect cluster.machines[0].node.store.term == 1 and cluster.story.count(" leads ") == 1
}

test "a retired node's answer to a late update doesn't unseat the leader" {
  output = output_of("elect n1; settle; hold n3; retire n3; elect n3; release; wait 99; report")
  expect output.contains("the network holds 1 message") and output.contains("  n1    leader   1 ")
}

// Few runs have the timing for it. Of seeds 1 to 300, ten lose a request, and 66 is the first.
test "a retired node can cost a request by way of a straggler, unless it's crashed or destroyed" {
  start = "set nodes 4; set seed 66; elect n1; settle; crash n3; {"order 7 1 Ada;".repeat(20)}"
    + "retire n4; wait 300; network loss 0 repeats 0 delay 40; revive n3"
  orders = "{"order 8 1 Bo;".repeat(20)} settle"
  expect output_of("{start}; {orders}").contains("is lost, since a new leader replaced its entry")

  stopped = output_of("{start}; {each("crash", "destroy")} n4; {orders}")
  expect stopped.count(" leads ") == 1 and not stopped.contains("is lost")
}

test "a retired node that comes back can't unseat the leader of a cluster of one" {
  output = output_of(
    "set nodes 2; elect n1; order 7 19.99 Ada; settle; crash n2; destroy n2; retire n2;"
      + "erase 7; settle; revive n2; elect n2; report; destroy n2; destroy n2; revive n2; recover;"
      + "order 8 5.00 Bo; report"
  )
  expect output == """
        2  n1 leads term 1
        2  n1 takes an order of 19.99 by customer 7 as entry 2
        6  n2 crashes
        6  n2 isn't retired, so its disk is kept
        6  n1 takes the retirement of n2 as entry 3
        7  n1 retires n2
        7  n1 takes the erasure of customer 7 as entry 4
        8  n1 applies the erasure of customer 7
       10  n1 is rid of customer 7's details
       11  n1 calls the erasure of customer 7 complete
       11  n2 comes back, having missed 1 erasure
       13  n2 isn't elected

    Report at tick 13
      node  state    term  committed  orders  total
      n1    leader   1     5          1       19.99
      n2    retired  2     0          0       0.00
    Customer 7: erasure complete, but still held by retired n2
      n1  cleared  nothing
      n2  unaware  log: 2

       13  n2's disk is destroyed
       13  n2 is gone for good
       13  n2 is gone for good
       13  all faults end
       13  n1 takes an order of 5.00 by customer 8 as entry 6

    Report at tick 14
      node  state      term  committed  orders  total
      n1    leader     1     6          2       24.99
      n2    destroyed  0     0          0       0.00
    Customer 7: erasure complete
      n1  cleared  nothing
    Customer 8: not erased
      n1  log: 6


    """
}

test "a member that has just started again still ignores a retired node's election" {
  output = output_of(
    "elect n1; settle; retire n3; settle; crash n2; revive n2; hold n2; elect n3;"
      + "order 1 5 Ada; settle; report"
  )
  expect output == """
        2  n1 leads term 1
        5  n1 takes the retirement of n3 as entry 2
        8  n1 retires n3
        9  n2 crashes
        9  n2 comes back
        9  the network holds 1 message for n2
       11  n3 isn't elected
       11  n1 takes an order of 5.00 by customer 1 as entry 3

    Report at tick 15
      node  state    term  committed  orders  total
      n1    leader   1     3          1       5.00
      n2    up       1     3          1       5.00
      n3    retired  2     1          0       0.00
    Customer 1: not erased
      n1  log: 3
      n2  log: 3
      n3  nothing


    """
}

// n5 leads term 2 without its retirement, which n1 then commits in term 3. n2 catches up on term 1.
test "a member that's told of a retirement's commit ignores that node's later log, even after a restart" {
  start = "set nodes 5; set batch 1; elect n1; settle; isolate n1; at n1 retire n5;"
    + "{"at n1 order 1 5 Ada;".repeat(3)} elect n5; isolate n5; crash n2; elect n1; elect n1;"
    + "settle; revive n2; wait 3; isolate n2 n5"
  told = cluster_after(start).machines
  expect told[1].node.commit == 2 and told[1].node.store.last().term == 1
  expect told[4].node.store.last().term == 2

  restart = each("", "crash n2; revive n2;", "snapshot n2; crash n2; revive n2;")
  later = cluster_after("{start}; {restart} elect n5; elect n5; elect n5").machines
  expect later[4].node.store.term == 5 and later[1].node.store.term == 3
}

test "a member that was told of a retirement while catching up remembers it after a restart" {
  output = output_of(
    "set nodes 5; set batch 1; elect n1; settle; isolate n1; at n1 retire n5;"
      + "at n1 order 1 5 Ada; at n1 order 1 5 Ada; at n1 order 1 5 Ada; elect n5; isolate n5;"
      + "crash n2; elect n1; elect n1; settle; revive n2; wait 3; isolate n2 n5; crash n2;"
      + "revive n2; elect n5; elect n5; report"
  )
  expect output == """
        2  n1 leads term 1
        5  the network cuts off n1
        5  n1 takes the retirement of n5 as entry 2
        5  n1 takes an order of 5.00 by customer 1 as entry 3
        5  n1 takes an order of 5.00 by customer 1 as entry 4
        5  n1 takes an order of 5.00 by customer 1 as entry 5
        7  n5 leads term 2
        7  the network cuts off n5
        7  n2 crashes
        9  n1 isn't elected
       11  n1 leads term 3
       23  n1 retires n5
       24  n2 comes back
       27  the network cuts off n2, n5
       27  n2 crashes
       27  n2 comes back
       29  n5 isn't elected
       31  n5 isn't elected

    Report at tick 31
      node  state    term  committed  orders  total
      n1    leader   3     6          3       15.00
      n2    up       3     0          0       0.00
      n3    up       3     6          3       15.00
      n4    up       3     6          3       15.00
      n5    retired  4     1          0       0.00
    Customer 1: not erased
      n1  log: 3, 4, 5
      n2  nothing
      n3  log: 3, 4, 5
      n4  log: 3, 4, 5
      n5  nothing


    """
}

test "no node that has committed a retirement answers the retired node, whatever others were lost" (
  contests: Contests,
  ticks: Ticks,
) {
  cluster = cluster_after("{contested(each(3, 4, 5), contests)}; heal; wait {5 * ticks}")
  for machine in cluster.machines {
    restarted = Node.start(copy machine.node.store, machine.node.settings, 0)
    for change, number in cluster.history.changes {
      if change is :retire(id) and number <= machine.node.commit {
        expect answer_to(cluster.machines[id].node, machine.node) is none
        expect answer_to(cluster.machines[id].node, restarted) is none
      }
    }
  }
}

// Erasures on a slow network, after retirements of any of those kinds.

test "a straggler whose voters are all destroyed doesn't stall a slow network" {
  output = output_of(
    "set seed {each(1..=8)}; set spares 2; elect n1; order 1 5 Ada; settle; crash n3; admit n4;"
      + "settle; admit n5; settle; elect n4; retire n1; retire n2; destroy n1; destroy n2; erase 1;"
      + "network loss 0 repeats 0 delay 100; revive n3; crash n4; revive n4; wait 3000; report"
  )
  expect output.contains("Customer 1: erasure complete\n")
}

type Delay = Int where 1 <= it <= 200

type Replacements = Int where 0 <= it <= 12

// Any new term can unseat a leader. So once the erasures are complete and the late messages have
// arrived, each retired node may stand one last time at most.
fn expect_terms_come_to_rest(take cluster: Cluster, delay: Delay) {
  cluster.set_conditions(Conditions {})
  for _ in 0..delay + 300 { cluster.tick() }
  term = latest_term(cluster)
  for _ in 0..500 { cluster.tick() }
  expect latest_term(cluster) <= term + cluster.history.standings.count(each => each is :retired)
}

fn latest_term(cluster: Cluster) -> Int {
  cluster.machines.map(machine => machine.node.store.term).max() else panic("a cluster has a node")
}

test "a straggler's erasure completes, whoever was replaced meanwhile and is left running" (
  seed: u64,
  replacements: Replacements,
  destroyed: Replacements,
  delay: Delay,
) {
  set_time_limit(120s)
  var lines = "set spares 12; set seed {seed}; elect n1; order 1 5 Ada; settle; crash n3"
  for at in 0..replacements {
    newcomer = name_of(3 + at)
    leaver = name_of(if at < 2 { at } else { at + 1 })
    lines.add("; admit {newcomer}; settle; elect {newcomer}; retire {leaver}")
    if at < destroyed { lines.add("; destroy {leaver}") }
  }

  var cluster = cluster_after("{lines}; erase 1; recover; network loss 0 repeats 0 delay {delay}")
  expect cluster.history.changes.size == 3 * replacements and cluster.history.erased.size == 1
  expect finishes_within(edit cluster, 500 + 100 * delay)
  expect_terms_come_to_rest(cluster, delay)
}

test "an erasure completes at any delay, whatever retirements were asked for or lost" (
  seed: u64,
  contests: Contests,
  destroys: Bool,
  delay: Delay,
) {
  set_time_limit(120s)
  members = each(3, 4, 5)
  var lines = "set seed {seed}; {contested(members, contests)}"
  for id in 0..members {
    lines.add("; crash {name_of(id)}")
    if destroys { lines.add("; destroy {name_of(id)}") }
  }

  var cluster = cluster_after("{lines}; wait 1; recover; network loss 0 repeats 0 delay {delay}")
  expect finishes_within(edit cluster, 500 + 100 * delay)
  expect_terms_come_to_rest(cluster, delay)
}

type Retirements = Int where 1 <= it <= 4

// The straggler has none of the retirements, so it takes up those nodes' terms and passes them on.
test "an erasure completes though retired nodes keep asking a straggler for its vote" (
  seed: u64,
  retired: Retirements,
  delay: Delay,
) {
  set_time_limit(120s)
  var lines = "set nodes {3 + retired}; set seed {seed}; elect n1;"
  lines.add("{"order 7 1 Ada;".repeat(10)} crash n3; {"order 7 1 Ada;".repeat(20)}")
  for id in 3..3 + retired { lines.add("retire n{id + 1};") }
  lines.add("erase 7; wait 300; network loss 0 repeats 0 delay {delay}; revive n3")
  var cluster = cluster_after(lines)
  expect cluster.history.changes.size == retired and cluster.history.completed.is_empty()
  expect finishes_within(edit cluster, 500 + 200 * delay)
}
