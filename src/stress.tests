test "no rule breaks in a made-up run" (seed: u64, size: u8) {
  var summary = Summary {}
  expect summary.add_run(seed, 1 + Int(size) % 6, 120) succeeds
}

test "made-up runs meet every hazard" {
  set_time_limit(120s)
  var summary = Summary {}
  for seed in 0..20 { summary.add_run(u64(seed), 5, 300) }
  hazards = summary.hazards
  expect summary.erasures >= 50 and hazards.stale_revivals >= 10
  expect hazards.interrupted_rewrites >= 10 and hazards.late_messages >= 10
  expect hazards.screened_transfers >= 3
}

test "a run that leaves an erasure unfinished is caught" {
  outcome = runner.run(script.parse("elect n1\nsettle\ncrash n3\nerase 1\nsettle"))
  expect check_finished(outcome.cluster) fails Violation { rule: :finishes, node: 0, .. }
}
