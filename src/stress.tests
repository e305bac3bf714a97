import ./runs { cluster_after }

test "no rule breaks in a made-up run" (seed: u64, size: u8) {
  var summary = Summary {}
  expect summary.add_run(seed, 1 + Int(size) % 6, 120) succeeds
}

test "made-up runs meet every hazard" {
  set_time_limit(120s)
  var summary = Summary {}
  for seed in 0..40 { summary.add_run(u64(seed), 5, 300) }
  hazards = summary.hazards
  expect summary.erasures >= 100 and hazards.stale_revivals >= 20
  expect hazards.interrupted_rewrites >= 20 and hazards.late_messages >= 20
  expect hazards.screened_transfers >= 6 and hazards.split_actions >= 20
  expect hazards.screened_entries >= 10 and summary.lost_changes >= 10
  expect summary.retirements >= 20 and summary.admissions >= 20

  // These two are rare. The runs meet them only 6 and 5 times.
  expect hazards.screened_drafts >= 5 and summary.destroyed_disks >= 3
}

test "a run that leaves an erasure unfinished is caught" {
  cluster = cluster_after("elect n1; settle; crash n3; erase 1; settle")
  expect check_finished(cluster) fails Violation { rule: :finishes, node: 0, .. }
}
