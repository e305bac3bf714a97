// Erasures complete after a power cut at any write, on a slow network, and soon after a long cut.
import ./cluster { Cluster }
import ./entries { CustomerId }
import ./network { Conditions }
import ./runner
import ./runs { cluster_after, finishes_within, made_up_script, output_of, run_soundly, script_of }
import ./script { Script, Step }
import ./stress

const examples = embed "../examples/"

// n3 confirms an erasure and is cut off. It can then learn of the completion only from a snapshot.
const missed_completion = """
  elect n1
  order 1 19.99 Ada
  crash n2
  erase 1
  wait 6
  isolate n3
  revive n2
  wait 12
  snapshot n1
  wait 2
  heal
  settle
  """

expect output_of(missed_completion).contains("n3 saves snapshot 4")

// Bo's erasure comes when each node's draft has copied one of his orders, and not yet the other.
const overtaken_draft = """
  set batch 1
  elect n1
  order 2 5.00 Bo
  order 1 19.99 Ada
  order 1 19.99 Ada
  order 1 19.99 Ada
  order 2 5.00 Bo
  settle
  snapshot n1
  snapshot n2
  snapshot n3
  erase 1
  erase 2
  settle
  """

expect cluster_after(overtaken_draft).hazards.screened_drafts == 3

test "each example still finishes, whichever write of whichever node the power fails at" {
  set_time_limit(120s)
  texts =
    examples.map(((_, contents)) => contents.utf8_lossy()) + [missed_completion, overtaken_draft]
  plan = script_of(texts[each(0..texts.size)])
  for id in 0..plan.settings.machines() {
    for write in 1..1000 {
      steps = [Step.crash_at_write(id, write)] + plan.steps
      undestroyed = steps.filter(step => step is not :destroy(_))
      cut_short = run_soundly(Script { ..plan, steps: undestroyed }).machines[id]
      recovered = run_soundly(Script { ..plan, steps: steps + [:recover, :settle] })
      expect stress.check_finished(recovered) succeeds

      // The node's power outlasted the script, so each of its writes has been tried.
      if cut_short.node.store.power.writes_left is not none {
        expect write > 5
        break
      }
    }
  }
}

test "an erasure completes on a slow network" {
  output = output_of(
    "set nodes 5; elect n1; order 7 1 Ada; erase 7; network loss 0 repeats 0 delay 100; crash n1;"
      + "revive n1; wait 20000; report"
  )
  expect output.contains("Customer 7: erasure complete\n")
}

type Members = Int where 1 <= it <= 9

type Delay = Int where 1 <= it <= 200

// Any run leads up to a committed erasure. Then the network slows, and the leader starts again.
fn slowed_after_erasure(seed: u64, members: Members, delay: Delay) -> Cluster {
  plan = made_up_script(seed, members, 30)
  steps = plan.steps + [Step.request(:erase(CustomerId(99))), :network(Conditions { delay })]
  var cluster = run_soundly(Script { ..plan, steps })
  leader = cluster.leader() else panic("a made-up run ends settled")
  cluster.crash(leader)
  cluster.revive(leader)
  expect cluster.history.erased.has(CustomerId(99))
  cluster
}

test "whatever the delay, erasures complete in a time that's in proportion to it" (
  seed: u64,
  members: Members,
  delay: Delay,
) {
  set_time_limit(120s)
  var cluster = slowed_after_erasure(seed, members, delay)
  expect finishes_within(edit cluster, 500 + 50 * delay)
}

type Cut = lose_all | split | crash_most | hold_all

// Timeouts that grew without a limit would pass the last test, and fail this one.
test "however slow the network was, and however it was then cut, recovery is quick" (
  seed: u64,
  members: Members,
  delay: Delay,
  slow_ticks: u8,
  cut: Cut,
) {
  set_time_limit(120s)
  var cluster = slowed_after_erasure(seed, members, delay)
  for _ in 0..4 * Int(slow_ticks) { cluster.tick() }
  most = cluster.machines[members / 3..].map(machine => machine.node.id())
  match cut {
    :lose_all => cluster.set_conditions(Conditions { loss: 100 })
    :split => cluster.isolate(most[..members / 2])
    :crash_most => for id in most { cluster.crash(id) }
    :hold_all => {
      for id in 0..members { _ = cluster.hold(id) }
      cluster.set_conditions(Conditions { loss: 100 })
    }
  }

  for _ in 0..3000 { cluster.tick() }
  runner.recover(edit cluster)
  expect finishes_within(edit cluster, 500)
}
