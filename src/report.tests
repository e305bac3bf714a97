import ./messages { Message }
import ./runner
import ./runs {
  Periods, cluster_after, last_report, made_up_script, members_of, output_of, reports_in,
  settled_after,
}
import ./samples { order_by }

test "a report says which nodes still hold what" {
  output = output_of(
    "elect n1; order 7 19.99 Ada; order 8 5 Bo; settle; snapshot n2; snapshot n3;"
      + "crash n3; interrupt n2 1; erase 7; wait 9; report"
  )
  expect last_report(output) == """
      node  state   term  committed  orders  total
      n1    leader  1     4          2       24.99
      n2    down    1     4          2       24.99
      n3    down    1     3          2       24.99
    Customer 7: erasure not complete, waiting for n2, n3
      n1  cleared    nothing
      n2  rewriting  snapshot 3: 2
      n3  unaware    snapshot 3: 2
    Customer 8: not erased
      n1  log: 3
      n2  snapshot 3: 3; draft: 3
      n3  snapshot 3: 3


    """
}

test "a report shows a download and an older snapshot, and counts only committed orders" {
  output = output_of(
    "set batch 1; elect n1; crash n3; order 7 1 Ada; snapshot n1; order 7 2 Ada; snapshot n1;"
      + "wait 2; revive n3; wait 1; crash n2; at n1 order 7 4 Ada; report"
  )
  expect last_report(output) == """
      node  state   term  committed  orders  total
      n1    leader  1     3          2       3.00
      n2    down    1     3          2       3.00
      n3    up      1     0          0       0.00
    Customer 7: not erased
      n1  snapshot 2: 2; snapshot 3: 2, 3; log: 4
      n2  log: 2, 3
      n3  download: 2


    """
}

test "a dump shows blanked orders in their places, and no control characters" {
  output = output_of("set nodes 1; order 7 19.99 Ada; order 8 5 B\u{1b}o; erase 7; settle; dump n1")
  expect output.cut_text("n1's log\n").1 == """
      1  term 1  new leader
      2  term 1  order 19.99, blank
      3  term 1  order 5.00 by customer 8, B\u{fffd}o
      4  term 1  erase customer 7
      5  term 1  erasure of customer 7 complete


    """
}

// Whom an erasure waits for.

test "a report waits for a member that crashed after its rewrite, but before it could confirm" {
  output = output_of("elect n1; order 7 1 Ada; erase 7; wait 2; crash n3; settle; report")
  expect output.contains("  n3  cleared  nothing\n")
  expect output.contains("Customer 7: erasure not complete, waiting for n3\n")
}

test "a report waits for a leader to record an erasure, and then for whom the new one lacks" {
  output = output_of(
    "elect n1; order 7 1 Ada; erase 7; wait 3; crash n1; report; elect n2; settle; report;"
      + "revive n1; settle; report"
  )
  expect output == """
        2  n1 leads term 1
        2  n1 takes an order of 1.00 by customer 7 as entry 2
        5  n1 takes the erasure of customer 7 as entry 3
        8  n1 applies the erasure of customer 7
        9  n2 applies the erasure of customer 7
        9  n3 applies the erasure of customer 7
       10  n1 is rid of customer 7's details
       10  n2 is rid of customer 7's details
       10  n3 is rid of customer 7's details
       11  n1 crashes

    Report at tick 11
      node  state  term  committed  orders  total
      n1    down   1     3          1       1.00
      n2    up     1     3          1       1.00
      n3    up     1     3          1       1.00
    Customer 7: erasure not complete, waiting for a leader to record it
      n1  cleared  nothing
      n2  cleared  nothing
      n3  cleared  nothing

       13  n2 leads term 2

    Report at tick 16
      node  state   term  committed  orders  total
      n1    down    1     3          1       1.00
      n2    leader  2     4          1       1.00
      n3    up      2     4          1       1.00
    Customer 7: erasure not complete, waiting for n1
      n1  cleared  nothing
      n2  cleared  nothing
      n3  cleared  nothing

       16  n1 comes back
       20  n2 calls the erasure of customer 7 complete

    Report at tick 21
      node  state   term  committed  orders  total
      n1    up      2     5          1       1.00
      n2    leader  2     5          1       1.00
      n3    up      2     5          1       1.00
    Customer 7: erasure complete
      n1  cleared  nothing
      n2  cleared  nothing
      n3  cleared  nothing


    """
}

test "a report doesn't wait for a node whose admission isn't committed" {
  output = output_of("set spares 1; elect n1; crash n3; erase 7; wait 9; at n1 admit n4; report")
  expect output.contains("waiting for n3\n") and output.contains("  n4    spare ")
}

test "a report names just the members that have to come back for an erasure to complete" (
  periods: Periods,
) {
  settled = settled_after(periods)
  for customer in settled.history.erased {
    heading = "Customer {Int(customer)}: erasure not complete, waiting for "
    named = report(settled).cut_text(heading).1?.cut('\n').0 else ""

    for returning in ["", "n4", "n5", "n4, n5"] {
      var later = copy settled
      for id in 3..5 {
        if returning.contains(name_of(id)) { later.revive(id) }
      }

      runner.perform(edit later, :wait(50))
      expect later.history.completed.has(customer) == returning.contains(named)
    }
  }
}

// Details in the network.

test "a report shows a held message that has an erased customer's details" {
  output = output_of(
    "elect n1; settle; at n1 order 7 19.99 Ada; wait 1; hold n3; settle; erase 7; settle; report"
  )
  expect last_report(output) == """
      node  state   term  committed  orders  total
      n1    leader  1     4          1       19.99
      n2    up      1     4          1       19.99
      n3    up      1     4          1       19.99
    Customer 7: erasure complete
      n1  cleared  nothing
      n2  cleared  nothing
      n3  cleared  nothing
      in the network: 1 message for n3


    """
}

test "a report counts each message once, held or on its way, and only for an erased customer" {
  output = output_of(
    "elect n1; settle; at n1 order 7 19.99 Ada; at n1 order 8 5.00 Bo; at n1 order 7 42.50 Ada;"
      + "wait 1; hold n3; wait 1; hold n3; hold n2; settle; erase 7; erase 9; settle;"
      + "report; release; report; wait 1; report"
  )
  [held, released, arrived] = reports_in(output) else panic("3 reports")
  for text in [held, released] {
    expect text.contains("  in the network: 1 message for n2, 2 messages for n3\nCustomer 8")
    expect text.count("in the network") == 1
  }

  expect not arrived.contains("in the network")
}

test "a report counts a message for a node that's down, but not one that has no details" {
  output = output_of(
    "elect n1; settle; hold n2; at n1 order 7 19.99 Ada; wait 1; hold n3; crash n3; settle;"
      + "erase 7; settle; report"
  )
  expect output.ends_with("  n3  unaware  nothing\n  in the network: 1 message for n3\n\n")
}

// What an erasure that's complete has left undone.

test "an erasure isn't just complete while a message can bring a retired node the details" {
  output = output_of(
    "elect n1; settle; at n1 order 1 19.99 Ada; wait 1; hold n3; retire n3; erase 1; settle; report;"
      + "release; wait 1; report"
  )
  expect output.lines().filter(line => line.starts_with("Customer 1: ")) == [
    "Customer 1: erasure complete, but could still reach retired n3",
    "Customer 1: erasure complete, but still held by retired n3",
  ]
}

test "a report names a retired node that a late message could still reach" {
  output = output_of(
    "elect n1; settle; at n1 order 1 19.99 Ada; wait 1; hold n3; crash n3; retire n3;"
      + "erase 1; settle; report; recover; wait 1; report; destroy n3; report"
  )
  expect output == """
        2  n1 leads term 1
        5  n1 takes an order of 19.99 by customer 1 as entry 2
        6  the network holds 1 message for n3
        6  n3 crashes
        6  n1 takes the retirement of n3 as entry 3
        9  n1 retires n3
        9  n1 takes the erasure of customer 1 as entry 4
       12  n1 applies the erasure of customer 1
       13  n2 applies the erasure of customer 1
       14  n1 is rid of customer 1's details
       14  n2 is rid of customer 1's details
       18  n1 calls the erasure of customer 1 complete

    Report at tick 19
      node  state    term  committed  orders  total
      n1    leader   1     5          1       19.99
      n2    up       1     5          1       19.99
      n3    retired  1     1          0       0.00
    Customer 1: erasure complete, but could still reach retired n3
      n1  cleared  nothing
      n2  cleared  nothing
      n3  unaware  nothing
      in the network: 1 message for n3

       19  all faults end
       19  n3 comes back, having missed 1 erasure

    Report at tick 20
      node  state    term  committed  orders  total
      n1    leader   1     5          1       19.99
      n2    up       1     5          1       19.99
      n3    retired  1     1          0       0.00
    Customer 1: erasure complete, but still held by retired n3
      n1  cleared  nothing
      n2  cleared  nothing
      n3  unaware  log: 2

       20  n3's disk is destroyed

    Report at tick 20
      node  state      term  committed  orders  total
      n1    leader     1     5          1       19.99
      n2    up         1     5          1       19.99
      n3    destroyed  0     0          0       0.00
    Customer 1: erasure complete
      n1  cleared  nothing
      n2  cleared  nothing


    """
}

test "a report names a retired leader that's cut off, which could still take an order" {
  output = output_of(
    "elect n1; settle; isolate n1; elect n2; retire n1; erase 1; settle; report;"
      + "at n1 order 1 5 Ada; report"
  )
  expect output == """
        2  n1 leads term 1
        5  the network cuts off n1
        7  n2 leads term 2
        9  n2 takes the retirement of n1 as entry 3
       12  n2 retires n1
       12  n2 takes the erasure of customer 1 as entry 4
       15  n2 applies the erasure of customer 1
       16  n3 applies the erasure of customer 1
       16  n2 is rid of customer 1's details
       16  n3 is rid of customer 1's details
       20  n2 calls the erasure of customer 1 complete

    Report at tick 21
      node  state    term  committed  orders  total
      n1    retired  1     1          0       0.00
      n2    leader   2     5          0       0.00
      n3    up       2     5          0       0.00
    Customer 1: erasure complete, but could still reach retired n1
      n1  unaware  nothing
      n2  cleared  nothing
      n3  cleared  nothing

       21  n1 takes an order of 5.00 by customer 1 as entry 2

    Report at tick 21
      node  state    term  committed  orders  total
      n1    retired  1     1          0       0.00
      n2    leader   2     5          0       0.00
      n3    up       2     5          0       0.00
    Customer 1: erasure complete, but still held by retired n1
      n1  unaware  log: 2
      n2  cleared  nothing
      n3  cleared  nothing


    """
}

test "a report lists the retired nodes that hold the details, and then those that they could reach" {
  output = output_of(
    "set nodes 5; set snapshot-every 100; elect n1; settle; crash n2; order 1 5 Ada;"
      + "order 2 5 Bo; erase 2; settle; crash n3; retire n2; retire n3; settle; crash n5;"
      + "retire n5; erase 1; erase 3; settle; report; destroy n2; report"
  )
  expect output == """
        2  n1 leads term 1
        5  n2 crashes
        5  n1 takes an order of 5.00 by customer 1 as entry 2
        8  n1 takes an order of 5.00 by customer 2 as entry 3
       11  n1 takes the erasure of customer 2 as entry 4
       14  n1 applies the erasure of customer 2
       15  n3 applies the erasure of customer 2
       15  n4 applies the erasure of customer 2
       15  n5 applies the erasure of customer 2
       16  n1 is rid of customer 2's details
       16  n3 is rid of customer 2's details
       16  n4 is rid of customer 2's details
       16  n5 is rid of customer 2's details
       18  n3 crashes
       18  n1 takes the retirement of n2 as entry 5
       21  n1 retires n2
       21  n1 calls the erasure of customer 2 complete
       21  n1 takes the retirement of n3 as entry 7
       24  n1 retires n3
       25  n5 crashes
       25  n1 takes the retirement of n5 as entry 8
       28  n1 retires n5
       28  n1 takes the erasure of customer 1 as entry 9
       31  n1 applies the erasure of customer 1
       31  n1 takes the erasure of customer 3 as entry 10
       32  n4 applies the erasure of customer 1
       33  n1 is rid of customer 1's details
       33  n4 is rid of customer 1's details
       34  n1 applies the erasure of customer 3
       35  n4 applies the erasure of customer 3
       35  n1 is rid of customer 3's details
       35  n4 is rid of customer 3's details
       37  n1 calls the erasure of customer 1 complete
       39  n1 calls the erasure of customer 3 complete

    Report at tick 40
      node  state    term  committed  orders  total
      n1    leader   1     12         2       10.00
      n2    retired  1     1          0       0.00
      n3    retired  1     4          2       10.00
      n4    up       1     12         2       10.00
      n5    retired  1     7          2       10.00
    Customer 1: erasure complete, but still held by retired n3, n5, and could still reach retired n2
      n1  cleared  nothing
      n2  unaware  nothing
      n3  unaware  log: 2
      n4  cleared  nothing
      n5  unaware  log: 2
    Customer 2: erasure complete, but could still reach retired n2
      n1  cleared  nothing
      n2  unaware  nothing
      n3  cleared  nothing
      n4  cleared  nothing
      n5  cleared  nothing
    Customer 3: erasure complete, but could still reach retired n2, n3, n5
      n1  cleared  nothing
      n2  unaware  nothing
      n3  unaware  nothing
      n4  cleared  nothing
      n5  unaware  nothing

       40  n2's disk is destroyed

    Report at tick 40
      node  state      term  committed  orders  total
      n1    leader     1     12         2       10.00
      n2    destroyed  0     0          0       0.00
      n3    retired    1     4          2       10.00
      n4    up         1     12         2       10.00
      n5    retired    1     7          2       10.00
    Customer 1: erasure complete, but still held by retired n3, n5
      n1  cleared  nothing
      n3  unaware  log: 2
      n4  cleared  nothing
      n5  unaware  log: 2
    Customer 2: erasure complete
      n1  cleared  nothing
      n3  cleared  nothing
      n4  cleared  nothing
      n5  cleared  nothing
    Customer 3: erasure complete, but could still reach retired n3, n5
      n1  cleared  nothing
      n3  unaware  nothing
      n4  cleared  nothing
      n5  unaware  nothing


    """
}

// What happens to a node around a customer's order, just before it's retired.
data Departure {
  leads: Bool,
  is_cut_off: Bool,
  is_down: Bool,
  has_snapshot_sent: Bool,
  is_held: Bool,
  is_erased_first: Bool,
  is_destroyed: Bool,
}

type Departures = List<Departure> where it.size <= 3

fn Departure.lines(self, node: Str, customer: Int) -> Text {
  steps = [
    (true, "elect {if @leads { node } else { "n1" }}; settle"),
    (@is_cut_off, "isolate {node}; elect n1; elect n1; settle"),
    (@is_down, "crash {node}; settle; elect n1; settle"),
    (@has_snapshot_sent, "order {customer} 5 Ada; snapshot n1"),
    (true, "at leader order {customer} 5 Ada; wait 1"),
    (@is_held, "hold {node}"),
    (@is_erased_first, "erase {customer}; wait 1"),
    (true, "elect n1; retire {node}; erase {customer}; settle"),
    (@is_destroyed, "destroy {node}"),
  ]

  steps.filter(step => step.0).map(step => "; {step.1}").join("")
}

test "once a report says just that an erasure is complete, nothing can put the details on a disk" (
  departures: Departures,
) {
  var lines = "set nodes 5; elect n1"
  for at, departure in departures {
    lines.add(departure.lines(name_of(4 - at), at))
    var cluster = cluster_after(lines)
    text = report(cluster)
    closed = cluster.history.erased.keys().filter(customer => {
      text.contains("Customer {Int(customer)}: erasure complete\n")
    })

    // Every node and message comes back, and each node is offered those customers' orders.
    runner.recover(edit cluster)
    for _ in 0..50 {
      for customer in closed {
        for id in 0..5 { _ = cluster.submit(id, order_by(customer)) }
        expect not cluster.machines.any(machine => machine.node.store.holds(customer))
      }

      cluster.tick()
    }
  }
}

// All of those, against a model.

// Finds what's in the network by having a copy deliver it all. A made-up delay is at most 8 ticks.
fn undelivered(cluster: Cluster) -> List<Message> {
  var network = copy cluster.network
  network.isolated = []
  _ = network.release()
  var messages = List<Message>()
  for _ in 0..8 { messages += network.tick() }
  messages
}

fn carries_details(message: Message, customer: CustomerId) -> Bool {
  entries = match message.body {
    :update(:append(append), _) => append.entries[..]
    :update(:chunk(chunk), _) => chunk.records[..]
    else => return false
  }

  entries.any(entry => entry.command is :order(_, some(buyer)) and buyer.customer == customer)
}

fn expect_report_shows_all(cluster: Cluster) {
  messages = undelivered(cluster)
  text = report(cluster)
  lines = text.lines()
  var network_lines = 0
  for customer in cluster.history.erased {
    heading = lines.find_where(line => line.starts_with("Customer {Int(customer)}: "))
      else panic("each erased customer is listed")
    var counts = List<Text>(), holders = List<Text>(), at_risk = List<Text>(), row = heading + 1
    for id, machine in cluster.machines {
      holds = machine.node.store.holds(customer)
      if holds { holders.push("n{id + 1}") }
      if holds and cluster.history.completed.has(customer) {
        expect cluster.history.standings[id] is :retired
      }

      if machine.is_destroyed or cluster.history.standings[id] is :spare {
        expect not holds
      } else {
        expect lines[row].starts_with("  n{id + 1} ") and lines[row].ends_with("nothing") != holds
        if cluster.history.standings[id] is :retired
            and lines[row].contains("unaware")
            and not holds {
          at_risk.push("n{id + 1}")
        }

        row += 1
      }

      count = messages.count(message => message.to == id and carries_details(message, customer))
      if count > 0 {
        counts.push("{count} message{if count == 1 { "" } else { "s" }} for n{id + 1}")
      }
    }

    status = lines[heading].cut_text(": ").1 else ""
    if not cluster.history.completed.has(customer) {
      named = status.strip_prefix("erasure not complete, waiting for ") else panic("it's open")
      members = members_of(cluster).map(name_of)
      expect named == "a leader to record it"
        or named.split_text(", ").all(name => members.has(name))
    } else {
      var caveats = List<Text>()
      if not holders.is_empty() { caveats.push("still held by retired {holders.join(", ")}") }
      if not at_risk.is_empty() {
        caveats.push("could still reach retired {at_risk.join(", ")}")
      }

      but = if caveats.is_empty() { "" } else { ", but " }
      expect status == "erasure complete{but}{caveats.join(", and ")}"
    }

    if counts.is_empty() { continue }
    expect lines[row] == "  in the network: {counts.join(", ")}"
    network_lines += 1
  }

  expect lines.count(line => line.contains("in the network")) == network_lines
}

test "at every step, a report shows just the nodes and messages that have erased details" (
  seed: u64,
) {
  plan = made_up_script(seed, each(3, 11), 100)
  var cluster = Cluster.new(plan.settings, seed)
  for step in plan.steps {
    runner.perform(edit cluster, step)
    expect_report_shows_all(cluster)
  }
}
