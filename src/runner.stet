// Carries out a script's steps on a cluster.
import ./audit { Violation }
import ./cluster { Cluster }
import ./entries { Command, Position }
import ./members { NodeId, name_of }
import ./network { Conditions }
import ./power { Power }
import ./report
import ./script { Request, Script, Step }

// A run stops at its first violation.
pub data Outcome { cluster: Cluster, violation: Violation? }

pub fn run(script: Script) -> Outcome {
  var cluster = Cluster.new(script.settings, script.seed)
  for step in script.steps {
    perform(edit cluster, step) catch violation { return Outcome { cluster, violation } }
  }

  Outcome { cluster, violation: none }
}

pub fn perform(edit cluster: Cluster, step: Step) {
  match step {
    :request(request) => request_and_wait(edit cluster, request)
    :request_at(id, request) => _ = submit(edit cluster, id, request)
    :request_at_leader(request) => _ = submit_to_leader(edit cluster, request)
    :elect(id) => elect(edit cluster, id)
    :snapshot(id) => cluster.take_snapshot(id)
    :crash(id) => cluster.crash(id)
    :crash_at_write(id, write) => cluster.set_power(id, Power { writes_left: write - 1 })
    :interrupt(id, writes) => cluster.interrupt(id, writes)
    :revive(id) => cluster.revive(id)
    :destroy(id) => cluster.destroy(id)
    :isolate(ids) => {
      cluster.isolate(ids)
      cluster.tell("the network cuts off {ids.map(name_of).join(", ")}")
    }
    :heal => {
      cluster.isolate([])
      cluster.tell("the network heals")
    }
    :network(conditions) => cluster.set_conditions(conditions)
    :hold(id) => {
      count = cluster.hold(id)
      cluster.tell("the network holds {count.with_noun("message", "messages")} for {name_of(id)}")
    }
    :release => {
      count = cluster.release()
      cluster.tell("the network releases {count.with_noun("message", "messages")}")
    }
    :recover => recover(edit cluster)
    :wait(ticks) => for _ in 0..ticks { cluster.tick() }
    :settle => if not cluster.run_until(now => now.is_settled()) {
      cluster.tell("the cluster hasn't settled")
    }
    :report => cluster.print(report.report(cluster))
    :dump(id) => cluster.print(report.dump(cluster, id))
  }
}

// It doesn't try again, since an order that's only late would then be counted twice.
fn request_and_wait(edit cluster: Cluster, request: Request) {
  _ = cluster.run_until(now => is_ready_for(now, request))
  position = submit_to_leader(edit cluster, request) else return
  if not cluster.run_until(now => now.history.is_decided(position)) {
    cluster.tell("entry {position.number} isn't committed yet")
  } else if not cluster.history.is_committed(position) {
    cluster.tell("{describe(request)} is lost, since a new leader replaced its entry")
  }
}

fn is_ready_for(cluster: Cluster, request: Request) -> Bool {
  leader = cluster.leader() else return false
  request is :order(_, _) | :erase(_) or not cluster.machines[leader].node.may_be_changing()
}

fn submit_to_leader(edit cluster: Cluster, request: Request) -> Position? {
  if cluster.leader() is some(leader) { return submit(edit cluster, leader, request) }
  cluster.tell("there's no leader to take {describe(request)}")
  none
}

fn submit(edit cluster: Cluster, id: NodeId, request: Request) -> Position? {
  command: Command = match request {
    :order(amount, buyer) => :order(amount, buyer)
    :erase(customer) => :erase(customer)
    :retire(node) => :change(:retire(node))
    :admit(node) => :change(:admit(node))
  }

  answer = cluster.submit(id, command)
  cluster.tell(match answer {
    :taken(position) => "{name_of(id)} takes {describe(request)} as entry {position.number}"
    :barred => "{name_of(id)} refuses {describe(request)}, whose number an erasure bars"
    :refused(why) => "{name_of(id)} refuses {describe(request)}, since {why.reason}"
    :not_leading => "{name_of(id)} isn't leading, so it can't take {describe(request)}"
  })

  if answer is :taken(position) { position } else { none }
}

fn describe(request: Request) -> Text {
  match request {
    :order(amount, buyer) => "an order of {amount} by customer {Int(buyer.customer)}"
    :erase(customer) => "the erasure of customer {Int(customer)}"
    :retire(node) => "the retirement of {name_of(node)}"
    :admit(node) => "the admission of {name_of(node)}"
  }
}

// Starts an election, and waits as long as one round of messages can take.
fn elect(edit cluster: Cluster, id: NodeId) {
  cluster.campaign(id)
  if not cluster.machines[id].is_up { return }
  start = cluster.now
  _ = cluster.run_until(now => (now.now - start) / 2 >= now.network.conditions.delay)
  if not cluster.machines[id].node.is_leader() { cluster.tell("{name_of(id)} isn't elected") }
}

// Ends every fault.
pub fn recover(edit cluster: Cluster) {
  cluster.tell("all faults end")
  cluster.isolate([])
  cluster.set_conditions(Conditions {})
  _ = cluster.release()
  for id in 0..cluster.machines.size {
    cluster.interrupt(id, none)
    cluster.set_power(id, Power {})
    machine = cluster.machines[id]
    if not machine.is_up and not machine.is_destroyed { cluster.revive(id) }
  }
}
