import ./script { Script, Step }

test "no rule breaks in a made-up run" (seed: u64, size: u8) {
  var summary = Summary {}
  expect summary.add_run(seed, 1 + Int(size) % 6, 120) succeeds
}

test "made-up runs meet every hazard" {
  set_time_limit(120s)
  var summary = Summary {}
  for seed in 0..20 { summary.add_run(u64(seed), 5, 300) }
  hazards = summary.hazards
  expect summary.erasures >= 50 and hazards.stale_revivals >= 10
  expect hazards.interrupted_rewrites >= 10 and hazards.late_messages >= 10
  expect hazards.screened_transfers >= 3 and hazards.split_actions >= 10
  expect hazards.screened_entries >= 5
}

const examples = embed "../examples/"

// n3 confirms an erasure and is cut off. It can then learn of the completion only from a snapshot.
const missed_completion = """
  elect n1
  order 1 19.99 Ada
  crash n2
  erase 1
  wait 6
  isolate n3
  revive n2
  wait 12
  snapshot n1
  wait 2
  heal
  settle
  """

expect runner.run(script.parse(missed_completion)).cluster.journal.contains("n3 saves snapshot 4")

test "each example still finishes, whichever write of whichever node the power fails at" {
  set_time_limit(120s)
  texts = examples.map(((_, contents)) => contents.utf8_lossy()) + [missed_completion]
  plan = script.parse(texts[each(0..texts.size)])
  for id in 0..plan.settings.members {
    for write in 1..1000 {
      steps = [Step.crash_at_write(id, write)] + plan.steps
      cut_short = runner.run(Script { ..plan, steps }).cluster.machines[id]
      outcome = runner.run(Script { ..plan, steps: steps + [:recover, :settle] })
      expect outcome.violation is none
      expect check_finished(outcome.cluster) succeeds

      // The node had power to spare, so each of its writes has been tried.
      if cut_short.node.store.power.writes_left is not none {
        expect write > 5
        break
      }
    }
  }
}

test "a run that leaves an erasure unfinished is caught" {
  outcome = runner.run(script.parse("elect n1\nsettle\ncrash n3\nerase 1\nsettle"))
  expect check_finished(outcome.cluster) fails Violation { rule: :finishes, node: 0, .. }
}
