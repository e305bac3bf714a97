import ./samples { ada, bo, order_by }

// Submits a command until it's committed, as a client that retries would.
fn Cluster.commit(edit self, command: Command) {
  for _ in 0..20 {
    expect @run_until(cluster => cluster.leader() is not none)
    leader = @leader() else panic("there's a leader")
    :taken(position) = @submit(leader, command) else panic("a leader takes commands")
    if @run_until(cluster => cluster.history.is_committed(position)) { return }
  }

  panic("the command was never committed")
}

fn Cluster.settle(edit self) { expect @run_until(cluster => cluster.is_settled()) }

fn Cluster.holders(self, customer: CustomerId) -> List<NodeId> {
  @machines.filter(each => each.node.store.holds(customer)).map(each => each.node.id())
}

test "on a bad network, an erasure waits for a stale replica and then completes" {
  var cluster = Cluster.new(Settings { members: 5, batch: 2, snapshot_every: 3 }, u64(each(0..10)))
  cluster.set_conditions(Conditions { loss: 20, repeats: 20, delay: 6 })
  for customer in [ada, bo, ada, bo] { cluster.commit(order_by(customer)) }
  cluster.settle()
  cluster.crash(4)
  cluster.commit(:erase(ada))
  cluster.settle()
  expect cluster.holders(ada) == [4] and cluster.history.completed.is_empty()

  cluster.revive(4)
  cluster.interrupt(4, 1)
  expect cluster.run_until(now => not now.machines[4].is_up)
  expect cluster.holders(ada) == [4] and cluster.history.completed.is_empty()

  cluster.revive(4)
  cluster.settle()
  expect cluster.holders(ada).is_empty() and cluster.history.completed.keys() == [ada]
  expect cluster.holders(bo) == [0, 1, 2, 3, 4]
  expect cluster.hazards.stale_revivals == 1 and cluster.hazards.interrupted_rewrites == 1
}

test "a cluster of any size completes an erasure" {
  var cluster = Cluster.new(Settings { members: each(1, 2, 4, 7) }, 1)
  cluster.commit(order_by(ada))
  cluster.commit(:erase(ada))
  cluster.settle()
  expect cluster.holders(ada).is_empty() and cluster.history.completed.keys() == [ada]
}

test "a leader in a minority commits no erasure, and blanks nothing" {
  var cluster = Cluster.new(Settings {}, 1)
  cluster.commit(order_by(ada))
  cluster.settle()
  stale = cluster.leader() else panic("a settled cluster has a leader")
  cluster.isolate([stale])
  expect cluster.submit(stale, :erase(ada)) is :taken(_)
  expect cluster.run_until(now => now.leader() is some(leader) and leader != stale)

  cluster.isolate([])
  cluster.settle()
  expect cluster.history.erased.is_empty() and cluster.holders(ada) == [0, 1, 2]
}

test "a node whose power runs out is down, and sends nothing that it didn't save" {
  var cluster = Cluster.new(Settings { members: 2 }, 1)
  cluster.set_power(1, Power { writes_left: 1 })
  cluster.campaign(0)
  for _ in 0..3 { cluster.tick() }
  voter = cluster.machines[1]
  expect not voter.is_up and voter.node.store.term == 1 and voter.node.store.vote is none
  expect cluster.leader() is none and cluster.hazards.split_actions == 1

  cluster.revive(1)
  cluster.settle()
  leader = cluster.leader() else panic("a settled cluster has a leader")
  cluster.set_power(leader, Power { writes_left: 0 })
  expect cluster.submit(leader, :erase(ada)) is :not_leading and not cluster.machines[leader].is_up
}
