import ./members { name_of }
import ./runs { cluster_after }

fn Timer.ticks_to_election(self) -> Int {
  var timer = copy self
  timer.reset()
  while not timer.has_run_out() { timer.tick(is_leading: false) }
  timer.waited
}

fn Timer.pass(edit self, ticks: Int) {
  for _ in 0..ticks { @tick(is_leading: false) }
}

test "timeouts follow the round trip up and down, and silence leaves them alone" (seed: u64) {
  var timer = Timer.new(3, seed)
  timer.pass(1000)
  expect 15 <= timer.ticks_to_election() < 30

  for _ in 0..8 { timer.note_round_trip(timer.now - 200) }
  expect timer.ticks_to_election() > 200

  for _ in 0..8 { timer.note_round_trip(timer.now - 2) }
  expect 15 <= timer.ticks_to_election() < 30
}

test "an echo from the future, which was sent before a restart, is ignored" {
  var timer = Timer.new(3, 1)
  timer.note_round_trip(1000)
  expect timer.round_trip == 0
}

test "a node probes only from when it has timed out until there's a leader" (seed: u64) {
  var timer = Timer.new(3, seed)
  for _ in 0..100 {
    timer.pass(14)
    expect not timer.is_measurement_due() and not timer.has_just_run_out()
    timer.reset()  // as when it votes
  }

  timer.pass(timer.timeout + 29)
  expect timer.is_measurement_due()
  if each(true, false) { timer.note_leader() } else { timer.tick(is_leading: true) }
  expect timer.overdue == 0
}

test "election timeouts shrink with the cluster" (seed: u64) {
  var lines = "set nodes 20; set seed {seed}; elect n1"
  for id in 2..20 { lines.add("; retire {name_of(id)}; crash {name_of(id)}") }
  expect cluster_after("{lines}; crash n1; wait 26").machines[1].node.store.term == 2

  // So does the time between probes, even after a restart.
  var cluster = cluster_after("{lines}; crash n2; crash n1; revive n1; wait 200")
  for _ in 0..300 {
    cluster.tick()
    _ = cluster.hold(1)
  }

  expect cluster.network.messages().size == 300 / 25
}
