import ./entries { CustomerId }
import ./generator
import ./runs {
  cluster_after, last_report, made_up_script, members_of, orders_in_books, output_of, run_soundly,
  settled_after, Periods,
}

test "a step that can't be done says so" {
  expect output_of("crash n1; crash n2; erase 7").contains("no leader to take the erasure")
  expect output_of("elect n1; at n2 erase 7").contains("n2 isn't leading")
  expect output_of("elect n1; crash n2; crash n3; erase 7").contains("entry 2 isn't committed yet")
  expect output_of("elect n1; settle; isolate n1; erase 7").contains("customer 7 is lost")
  expect output_of("isolate n1; elect n1").contains("n1 isn't elected")
  expect output_of("crash n1; crash n2; settle").contains("hasn't settled")
  expect output_of("crash n1; {each("crash", "elect", "snapshot")} n1").contains("n1 is down")
  expect output_of("revive n1").contains("n1 is already up")
  expect output_of("order 7 1 Ada; settle; crash n3; revive n3; snapshot n3")
    .ends_with("n3 knows of no committed entry in its log, so it takes no snapshot\n")
}

test "a run goes on past each step that can't be done" {
  output = output_of(
    "at leader erase 7; revive n1; snapshot n1; isolate n1; elect n1; heal; crash n3; crash n3;"
      + "elect n3; snapshot n3; elect n1; at n3 erase 7; release; settle; crash n2; erase 7; report"
  )
  expect output == """
        0  there's no leader to take the erasure of customer 7
        0  n1 is already up
        0  n1 knows of no committed entry in its log, so it takes no snapshot
        0  the network cuts off n1
        2  n1 isn't elected
        2  the network heals
        2  n3 crashes
        2  n3 is down
        2  n3 is down
        2  n3 is down
        4  n1 leads term 2
        4  n3 isn't leading, so it can't take the erasure of customer 7
        4  the network releases 0 messages
        7  n2 crashes
        7  n1 takes the erasure of customer 7 as entry 2
      547  entry 2 isn't committed yet

    Report at tick 547
      node  state   term  committed  orders  total
      n1    leader  2     1          0       0.00
      n2    down    2     1          0       0.00
      n3    down    0     0          0       0.00


    """
}

test "each step that tells a node to act says what came of it" (seed: u64, moves: u8) {
  plan = made_up_script(seed, each(1, 3), moves % 60)
  var cluster = Cluster.new(plan.settings, seed)
  for step in plan.steps {
    perform(edit cluster, step)
    for probe in [Step.elect(0), :snapshot(0), :crash(0), :revive(0)] {
      var probed = copy cluster
      perform(edit probed, probe)
      expect probed.story[cluster.story.size..].contains("  n1 ")
    }
  }
}

test "a request is called lost even if the new leader's log is too short to reach its number" {
  output = output_of("elect n1; settle; isolate n1; at n1 order 8 1 Bo; erase 7")
  expect output.ends_with("erasure of customer 7 is lost, since a new leader replaced its entry\n")
}

// Any run leads up to the request. Then the faults end, but for a cut that leaves a majority.
test "while a majority can talk, a request that waits is told truly whether it was lost" (
  seed: u64,
  moves: u8,
) {
  var cluster = run_soundly(made_up_script(seed, 5, moves % 60))
  leader = cluster.leader() else panic("a made-up run ends settled")
  voters = [leader] + members_of(cluster).filter(id => id != leader)
  cluster.isolate(voters[..min(each(0, 1, 2), (voters.size - 1) / 2)])
  for _ in 0..each(0, 1, 3) {
    perform(edit cluster, :request_at_leader(:erase(CustomerId(98))))
  }

  start = cluster.story.size
  perform(edit cluster, :request(:erase(CustomerId(99))))
  answer = copy cluster.story[start..]
  for step in [Step.recover, :wait(5), :settle] { perform(edit cluster, step) }
  expect not answer.contains("isn't committed yet")
  expect answer.contains("is lost")
    == cluster.machines.all(machine => not machine.node.store.erased.has(CustomerId(99)))
}

test "settle waits for the last confirmation, though a member that has confirmed is down" {
  output = output_of(
    "elect n1; order 7 1 Ada; crash n2; erase 7; wait 6; crash n3; revive n2; settle; report"
  )
  expect output.contains("Customer 7: erasure complete\n")
}

test "once a cluster has settled, waiting changes nothing" (periods: Periods) {
  settled = settled_after(periods)
  var later = copy settled
  perform(edit later, :wait(50))
  expect later.story == settled.story
  expect last_report(report.report(later)) == last_report(report.report(settled))
}

test "erasing a customer twice completes once, and the story never quotes the details" {
  output = output_of("order 7 1 Ada; erase 7; erase 7; settle; erase 7; order 7 1 Ada; settle")
  expect output.count("calls the erasure of customer 7 complete") == 1
  expect not output.contains("Ada")
}

test "a download that's under way is screened, and so is a chunk that comes after it" {
  output = output_of(
    "set batch 1; set snapshot-every 6; elect n1; crash n3; order 1 19.99 Ada; order 2 5.00 Bo;"
      + "order 1 42.50 Ada; order 2 3.10 Bo; order 1 7.25 Ada; revive n3; wait 4; hold n3;"
      + "isolate n3; erase 1; report; heal; settle; release; wait 5; dump n3; report"
  )
  expect output == """
        2  n1 leads term 1
        2  n3 crashes
        2  n1 takes an order of 19.99 by customer 1 as entry 2
        6  n1 takes an order of 5.00 by customer 2 as entry 3
        9  n1 takes an order of 42.50 by customer 1 as entry 4
       12  n1 takes an order of 3.10 by customer 2 as entry 5
       15  n1 takes an order of 7.25 by customer 1 as entry 6
       18  n1 saves snapshot 6
       18  n3 comes back
       19  n2 saves snapshot 6
       22  the network holds 1 message for n3
       22  the network cuts off n3
       22  n1 takes the erasure of customer 1 as entry 7
       25  n1 applies the erasure of customer 1

    Report at tick 25
      node  state   term  committed  orders  total
      n1    leader  1     7          5       77.84
      n2    up      1     6          5       77.84
      n3    up      1     0          0       0.00
    Customer 1: erasure not complete, waiting for n1, n2, n3
      n1  rewriting  snapshot 6: 2, 4, 6
      n2  unaware    snapshot 6: 2, 4, 6
      n3  unaware    download: 2
      in the network: 1 message for n3
    Customer 2: not erased
      n1  snapshot 6: 3, 5
      n2  snapshot 6: 3, 5
      n3  download: 3

       25  the network heals
       26  n2 applies the erasure of customer 1
       26  n3 applies the erasure of customer 1
       27  n3 is rid of customer 1's details
       30  n3 saves snapshot 6
       32  n1 is rid of customer 1's details
       32  n2 is rid of customer 1's details
       36  n1 calls the erasure of customer 1 complete
       37  the network releases 1 message

    n3's snapshot 6
      2  term 1  order 19.99, blank
      3  term 1  order 5.00 by customer 2, Bo
      4  term 1  order 42.50, blank
      5  term 1  order 3.10 by customer 2, Bo
      6  term 1  order 7.25, blank
    n3's log
      7  term 1  erase customer 1
      8  term 1  erasure of customer 1 complete


    Report at tick 42
      node  state   term  committed  orders  total
      n1    leader  1     8          5       77.84
      n2    up      1     8          5       77.84
      n3    up      1     8          5       77.84
    Customer 1: erasure complete
      n1  cleared  nothing
      n2  cleared  nothing
      n3  cleared  nothing
    Customer 2: not erased
      n1  snapshot 6: 3, 5
      n2  snapshot 6: 3, 5
      n3  snapshot 6: 3, 5


    """
}

const transfer_example: [u8] = embed "../examples/transfer.txt"

test "the transfer example meets the hazards that its comments describe" {
  cluster = cluster_after(transfer_example.utf8_lossy())
  expect cluster.hazards.screened_transfers == 1
  expect cluster.hazards.late_messages == 1
  expect cluster.story.count("  in the network: 1 message for n3\n") == 1
}

test "a crash that's set for a write waits for it, unless the faults end first" {
  start = "elect n1; settle; crash n2 at write 2; order 7 1 Ada; settle"
  expect not output_of(start).contains("n2 crashes")
  expect output_of("{start}; order 8 1 Bo; settle").contains("n2 crashes")
  expect not output_of("{start}; recover; order 8 1 Bo; settle").contains("n2 crashes")
}

test "a repeated request for a vote isn't a write" {
  start = "network loss 0 repeats 100 delay 1; crash n2 at write 3; elect n1"
  expect not output_of(start).contains("n2 crashes")
  expect output_of("{start}; settle").contains("n2 crashes")
}

test "no step but a dump prints details, whatever goes wrong" (seed: u64) {
  lines = generator.generate(seed, 3, 120).lines().map(line => {
    if line.contains(",") { "{line.cut(',').0} SECRET" } else { "{line}" }
  })

  output = output_of(lines.join(";") + ";at n1 order 1 1 SECRET;at n2 order 1 1 SECRET")
  expect output.contains("can't take an order") and not output.contains("SECRET")
  expect output_of("order 1 1 SECRET; settle; dump n1").contains("SECRET")
}

type Customer = Int where 1 <= it <= 6
type Write = Int where 1 <= it <= 5

// Only n3 has faults, so n1 keeps the lead and no request is lost.
type RequestOrFault =
  | order(Customer, cents: u16)
  | erase(Customer)
  | crash
  | cut_power(Write)
  | revive
  | snapshot

type RequestsAndFaults = List<RequestOrFault> where it.size <= 30

data ModelOrder { customer: Customer, amount: Text, details: Text }

// The audit trusts what the runner says was submitted. This goes from a script's text to a dump's.
test "in the end each node has every order that wasn't barred, and the erased ones are blank" (
  events: RequestsAndFaults,
) {
  var lines: List<Text> = ["set batch 2", "set snapshot-every 1000", "elect n1"]
  var orders = List<ModelOrder>(), erased = Set<Int>(), total = 0, refusals = 0
  for at, event in events {
    match event {
      :order(customer, cents) => {
        order = ModelOrder { customer, amount: as_amount(cents), details: "Person {at}" }
        lines.push("order {customer} {order.amount} {order.details}")
        if erased.has(customer) {
          refusals += 1
        } else {
          orders.push(order)
          total += cents
        }
      }
      :erase(customer) => {
        lines.push("erase {customer}")
        erased.add(customer)
      }
      :crash => lines.push("crash n3")
      :cut_power(write) => lines.push("crash n3 at write {write}")
      :revive => lines.push("revive n3")
      :snapshot => lines += ["snapshot n1", "snapshot n3"]
    }
  }

  expected = orders.map(order => {
    if erased.has(order.customer) { return "{order.amount}, blank" }
    "{order.amount} by customer {order.customer}, {order.details}"
  })

  for node in ["n1", "n2", "n3"] {
    output = output_of("{lines.join(";")}; recover; settle; report; dump {node}")
    expect orders_in_books(output, node) == expected
    row = output.lines().first_where(line => line.starts_with("  {node}  "))
      else panic("it has a row")
    expect row.words().list().last_items(2).join(" ") == "{orders.size} {as_amount(total)}"
    expect output.count(": erasure complete\n") == erased.size
    expect output.count(" refuses an order ") == refusals
  }
}

fn as_amount(cents: Int) -> Text { "{cents / 100}.{(cents % 100).zero_pad(2)}" }
