// Retirements that were lost, and retired nodes that are left running.
import ./cluster { Cluster }
import ./members { NodeId, name_of }
import ./messages { Body, Message }
import ./network { Conditions }
import ./node { Node }
import ./runs { cluster_after, finishes_within, output_of }

test "a newcomer that holds its only voter's lost retirement still lets it lead" {
  output = output_of(
    "set seed {each(1..=8)}; set spares 1; elect n1; order 1 5 Ada; order 2 5 Bo; admit n4;"
      + "isolate n1 n4; at n1 retire n2; elect n2; retire n1; retire n3; heal; wait 1; crash n4;"
      + "erase 1; crash n2; wait 1; recover; wait 20000; report"
  )
  expect output.contains("Customer 1: erasure complete, but still held by retired n1, n3\n")
}

test "two nodes of three replace the third, though one holds the other's lost retirement" {
  output = output_of(
    "set seed {each(1..=8)}; elect n1; order 1 5 Ada; settle; isolate n1; at n1 retire n3; elect n3;"
      + "erase 1; crash n2; crash n3; wait 1; revive n3; heal; wait 20000; retire n2; settle; report"
  )
  expect output.contains("n3 retires n2\n")
  expect output.contains("Customer 1: erasure complete, but still held by retired n2\n")
}

test "two retirements that were never committed don't stall a slow network" {
  set_time_limit(120s)
  output = output_of(
    "set seed {each(1..=8)}; elect n1; order 1 5 Ada; isolate n1; at n1 retire n2; elect n2;"
      + "{"order 2 5 Bo;".repeat(50)} erase 1; at n2 retire n3; crash n2; wait 1; recover;"
      + "network loss 0 repeats 0 delay 100; wait 20000; report"
  )
  expect output.contains("Customer 1: erasure complete")
}

type Pick = Int where 0 <= it <= 4
type Ticks = Int where 1 <= it <= 8

// A leader is asked to retire a node, as the network cuts it off with one companion or alone. Then
// that node or another stands.
data Contest { companion: Pick, leaver: Pick, rival: Pick?, ticks: Ticks }

type Contests = List<Contest> where it.size <= 5

// A script in which retirements are lost, committed and left undecided.
fn contested(members: Int, contests: [Contest]) -> Text {
  var lines = "set nodes {members}; set batch 1; elect n1; order 1 5 Ada; erase 1", leader = "n1"
  for contest in contests {
    leaver = name_of(contest.leaver % members)
    rival = name_of((contest.rival else contest.leaver) % members)
    lines.add("; isolate {leader} {name_of(contest.companion % members)}")
    lines.add(
      "; at {leader} retire {leaver}; wait {contest.ticks}; elect {rival}; wait {contest.ticks}"
    )
    leader = rival
  }

  lines
}

// What a node says when another stands, in a term that's new to both.
fn answer_to(candidate: Node, take voter: Node) -> Body? {
  term = max(candidate.store.term, voter.store.term) + 1
  body = Body.vote_request(candidate.store.last())
  voter.receive(Message { from: candidate.id(), to: voter.id(), term, body })?.body
}

fn with_latest_log(cluster: Cluster) -> Node {
  latest = cluster.machines.max_by(
    each => (each.node.store.last().term, each.node.store.last().number)
  ) else panic("a cluster has a node")
  latest.node
}

test "whatever retirements were lost, every node would vote for the one with the latest log" (
  contests: Contests,
) {
  cluster = cluster_after(contested(each(3, 4, 5), contests))
  latest = with_latest_log(cluster)
  for machine in cluster.machines {
    if machine.node.id() != latest.id() { expect answer_to(latest, machine.node) == Body.vote }
  }
}

// n5 leads term 2 without its retirement, which n1 then commits in term 3. n2 catches up on term 1.
test "a member that's told of a retirement's commit ignores a later log too, even after a restart" {
  start = "set nodes 5; set batch 1; elect n1; settle; isolate n1; at n1 retire n5;"
    + "{"at n1 order 1 5 Ada;".repeat(3)} elect n5; isolate n5; crash n2; elect n1; elect n1;"
    + "settle; revive n2; wait 3; isolate n2 n5"
  told = cluster_after(start).machines
  expect told[1].node.commit == 2 and told[1].node.store.last().term == 1
  expect told[4].node.store.last().term == 2

  restart = each("", "crash n2; revive n2;", "snapshot n2; crash n2; revive n2;")
  later = cluster_after("{start}; {restart} elect n5; elect n5; elect n5").machines
  expect later[4].node.store.term == 5 and later[1].node.store.term == 3
}

test "whatever else was lost, no node that has committed a retirement answers the retired node" (
  contests: Contests,
  ticks: Ticks,
) {
  cluster = cluster_after("{contested(each(3, 4, 5), contests)}; heal; wait {5 * ticks}")
  for machine in cluster.machines {
    restarted = Node.start(copy machine.node.store, machine.node.settings, 0)
    for change, number in cluster.audit.changes {
      if change is :retire(id) and number <= machine.node.commit {
        expect answer_to(cluster.machines[id].node, machine.node) is none
        expect answer_to(cluster.machines[id].node, restarted) is none
      }
    }
  }
}

test "a straggler whose voters are all destroyed doesn't stall a slow network" {
  output = output_of(
    "set seed {each(1..=8)}; set spares 2; elect n1; order 1 5 Ada; settle; crash n3; admit n4;"
      + "settle; admit n5; settle; elect n4; retire n1; retire n2; destroy n1; destroy n2; erase 1;"
      + "network loss 0 repeats 0 delay 100; revive n3; crash n4; revive n4; wait 3000; report"
  )
  expect output.contains("Customer 1: erasure complete\n")
}

test "nor does a lost retirement, whose holder's only other voter is down" {
  output = output_of(
    "set seed {each(1..=8)}; elect n1; order 1 5 Ada; settle; isolate n1; at n1 retire n3; elect n3;"
      + "erase 1; crash n2; crash n3; wait 1; revive n3; heal;"
      + "network loss 0 repeats 0 delay 100; wait 3000; retire n2; wait 1000; report"
  )
  expect output.contains("Customer 1: erasure complete, but still held by retired n2\n")
}

type Delay = Int where 1 <= it <= 200
type Replacements = Int where 0 <= it <= 12

// Any new term can unseat a leader. So once the erasures are complete and the late messages have
// arrived, each retired node may stand one last time at most.
fn expect_terms_come_to_rest(take cluster: Cluster, delay: Delay) {
  cluster.set_conditions(Conditions {})
  for _ in 0..delay + 300 { cluster.tick() }
  term = latest_term(cluster)
  for _ in 0..500 { cluster.tick() }
  expect latest_term(cluster) <= term + cluster.audit.standings.count(each => each is :retired)
}

fn latest_term(cluster: Cluster) -> Int {
  cluster.machines.map(machine => machine.node.store.term).max() else panic("a cluster has a node")
}

test "a straggler's erasure completes, whoever was replaced meanwhile and is left running" (
  seed: u64,
  replacements: Replacements,
  destroyed: Replacements,
  delay: Delay,
) {
  set_time_limit(120s)
  var lines = "set spares 12; set seed {seed}; elect n1; order 1 5 Ada; settle; crash n3"
  for at in 0..replacements {
    newcomer = name_of(3 + at)
    leaver = name_of(if at < 2 { at } else { at + 1 })
    lines.add("; admit {newcomer}; settle; elect {newcomer}; retire {leaver}")
    if at < destroyed { lines.add("; destroy {leaver}") }
  }

  var cluster = cluster_after("{lines}; erase 1; recover; network loss 0 repeats 0 delay {delay}")
  expect cluster.audit.changes.size == 3 * replacements and cluster.audit.erased.size == 1
  expect finishes_within(edit cluster, 500 + 100 * delay)
  expect_terms_come_to_rest(cluster, delay)
}

test "an erasure completes at any delay, whatever retirements were asked for or lost" (
  seed: u64,
  contests: Contests,
  destroys: Bool,
  delay: Delay,
) {
  set_time_limit(120s)
  members = each(3, 4, 5)
  var lines = "set seed {seed}; {contested(members, contests)}"
  for id in 0..members {
    lines.add("; crash {name_of(id)}")
    if destroys { lines.add("; destroy {name_of(id)}") }
  }

  var cluster = cluster_after("{lines}; wait 1; recover; network loss 0 repeats 0 delay {delay}")
  expect finishes_within(edit cluster, 500 + 100 * delay)
  expect_terms_come_to_rest(cluster, delay)
}

test "a member that was told of a retirement while catching up remembers it after a restart" {
  output = output_of(
    "set nodes 5; set batch 1; elect n1; settle; isolate n1; at n1 retire n5;"
      + "at n1 order 1 5 Ada; at n1 order 1 5 Ada; at n1 order 1 5 Ada; elect n5; isolate n5;"
      + "crash n2; elect n1; elect n1; settle; revive n2; wait 3; isolate n2 n5; crash n2;"
      + "revive n2; elect n5; elect n5; report"
  )
  expect output == """
        2  n1 leads term 1
        5  the network cuts off n1
        5  n1 takes the retirement of n5 as entry 2
        5  n1 takes an order of 5.00 by customer 1 as entry 3
        5  n1 takes an order of 5.00 by customer 1 as entry 4
        5  n1 takes an order of 5.00 by customer 1 as entry 5
        7  n5 leads term 2
        7  the network cuts off n5
        7  n2 crashes
        9  n1 isn't elected
       11  n1 leads term 3
       23  n1 retires n5
       24  n2 comes back
       27  the network cuts off n2, n5
       27  n2 crashes
       27  n2 comes back
       29  n5 isn't elected
       31  n5 isn't elected

    Report at tick 31
      node  state    term  committed  orders  total
      n1    leader   3     6          3       15.00
      n2    up       3     0          0       0.00
      n3    up       3     6          3       15.00
      n4    up       3     6          3       15.00
      n5    retired  4     1          0       0.00
    Customer 1: not erased
      n1  log: 3, 4, 5
      n2  nothing
      n3  log: 3, 4, 5
      n4  log: 3, 4, 5
      n5  nothing


    """
}
