// Runs many made-up scripts, and adds up what they met.
import ./audit { Violation }
import ./cluster { Cluster }
import ./generator
import ./hazards { Hazards }
import ./members { MemberCount }
import ./runner
import ./script

pub data Summary {
  runs: Int = 0,
  entries: Int = 0,
  erasures: Int = 0,
  retirements: Int = 0,
  admissions: Int = 0,
  lost_changes: Int = 0,
  destroyed_disks: Int = 0,
  hazards: Hazards = Hazards {},
}

// Runs the script that `generate` makes from these, and fails with a Violation if it breaks a rule.
pub fn Summary.add_run(edit self, seed: u64, members: MemberCount, moves: Size) {
  plan = script.parse(generator.generate(seed, members, moves)) catch _ {
    panic("a made-up script can be read")
  }

  outcome = runner.run(plan)
  if outcome.violation is some(violation) { fail violation }
  check_finished(outcome.cluster)

  history = outcome.cluster.history
  @runs += 1
  @entries += history.committed.size
  @erasures += history.completed.size
  @retirements += history.changes.count((change, _) => change is :retire(_))
  @admissions += history.changes.count((change, _) => change is :admit(_))
  @lost_changes += history.lost_changes()
  @destroyed_disks += outcome.cluster.machines.count(machine => machine.is_destroyed)
  @hazards.add(outcome.cluster.hazards)
}

// What must be true of a cluster that has had time to settle with no faults.
pub fn check_finished(cluster: Cluster) {
  for id, machine in cluster.machines {
    if not cluster.history.standings[id].is_member() { continue }
    if cluster.history.standings[id] is :joining {
      fail Violation { rule: :finishes, node: id, what: "was never promoted" }
    }

    if machine.node.commit != cluster.history.committed.size {
      fail Violation { rule: :finishes, node: id, what: "never caught up" }
    }

    for customer in cluster.history.erased {
      if not machine.node.store.completed.has(customer) {
        what = "never completed the erasure of customer {Int(customer)}"
        fail Violation { rule: :finishes, node: id, what }
      }
    }
  }
}

pub fn Summary.describe(self) -> Text {
  """
    No rule was broken in {@runs.with_noun("run", "runs")}.
      entries committed                             {@entries.with_commas()}
      erasures completed                            {@erasures.with_commas()}
      stale replicas revived                        {@hazards.stale_revivals.with_commas()}
      rewrites interrupted                          {@hazards.interrupted_rewrites.with_commas()}
      crashes between two writes of one action      {@hazards.split_actions.with_commas()}
      downloads screened partway                    {@hazards.screened_transfers.with_commas()}
      late messages that carried erased details     {@hazards.late_messages.with_commas()}
      members retired                               {@retirements.with_commas()}
      spares admitted                               {@admissions.with_commas()}
      changes lost with their leader                {@lost_changes.with_commas()}
      disks destroyed                               {@destroyed_disks.with_commas()}

    """
}
