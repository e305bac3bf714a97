// Runs the nodes on a simulated network, crashes and revives them, and has each action audited.
// Whatever makes a node act fails with an audit.Violation if that breaks a rule.
part story

import random
import ./audit { Audit }
import ./entries { Command, CustomerId, Entry }
import ./facts { Fact }
import ./hazards { Hazards, LateArrival }
import ./history { History }
import ./inventory { Inventory }
import ./members { Change, NodeId, Standing, name_of }
import ./messages { Message }
import ./network { Conditions, Network }
import ./node { Answer, Count, Node, Settings, remembers }
import ./power { Power }
import ./store { Store }

pub type Machine {
  pub readonly node: Node,  // While the machine is down, this stays as it was at the crash.
  pub readonly is_up: Bool = true,
  pub readonly is_destroyed: Bool = false,  // It's then down and empty for good.
  writes_to_crash: Count? = none,           // of a rewrite
}

pub type Cluster {
  settings: Settings,
  rng: random.Rng,
  pub readonly machines: List<Machine>,
  pub readonly network: Network,
  pub readonly history: History,
  audit: Audit,
  pub readonly now: Int = 0,
  pub readonly story: Text = "",
  pub readonly hazards: Hazards = Hazards {},
  requested: ProofOnly<List<Command>> = proof_only([]),  // all that clients asked for
}
  // Each node has a number of its own, and is given the cluster's true size.
  claim @machines.size == @settings.machines()
  claim every id, machine in @machines {
    machine.node.id() == id and machine.node.settings == @settings
  }

  // No crash or revival makes a node forget an erasure, a term or a vote.
  claim every method except [destroy] {
    every id in 0..@machines.size {
      remembers((old @machines)[id].node.store, @machines[id].node.store)
    }
  }

  // Only `destroy` removes a disk, and nothing brings that machine back.
  claim every machine in @machines {
    if machine.is_destroyed { not machine.is_up and has_no_files(machine.node.store) }
  }
  claim every method except [destroy] {
    every id in 0..@machines.size {
      @machines[id].is_destroyed == (old @machines)[id].is_destroyed
    }
  }

  // Whatever a node or a message asserts is true, and stays true.
  claim every machine in @machines {
    every fact: Fact {
      if machine.node.asserts(fact) { is_true(fact, @machines, @requested) }
    }
  }
  claim every message: Message {
    if @network.carries(message) { is_honest(message, @machines, @requested) }
  }
  claim every method {
    every fact: Fact {
      if is_true(fact, old @machines, old @requested) { is_true(fact, @machines, @requested) }
    }
  }
  claim every method except [submit] { @requested == old @requested }

spec fn is_true(fact: Fact, machines: [Machine], requested: [Command]) -> Bool {
  match fact {
    :requested(customer) => requested.has(:erase(customer))
    :cleared(id, customer) => id < machines.size and machines[id].is_rid_of(customer)
    :accounted_for(id, customer) => id >= machines.size
      or id >= machines[id].node.settings.members
      or requested.has(:change(:retire(id)))
      or machines[id].is_rid_of(customer)
  }
}

spec fn Machine.is_rid_of(self, customer: CustomerId) -> Bool {
  @is_destroyed or @node.store.cleared.has(customer)
}

spec fn has_no_files(store: Store) -> Bool {
  store.log.is_empty()
    and store.snapshots.is_empty()
    and store.download.is_empty()
    and store.draft is none
}

// If any node calls an erasure complete, none of the first members has the details in any file,
// even if it's down, unless a client has asked for its retirement.
pub proof fn complete_means_gone(cluster: Cluster, customer: CustomerId) {
  require any machine in cluster.machines { machine.node.store.completed.has(customer) }
  claim every id, machine in cluster.machines {
    if id < cluster.settings.members and not cluster.requested.has(:change(:retire(id))) {
      machine.is_rid_of(customer) and not machine.node.store.holds(customer)
    }
  }

  prove every id in 0..cluster.machines.size {
    is_true(:accounted_for(id, customer), cluster.machines, cluster.requested)
  }
}

// Nor has any member that a completion lists, however late it joined.
pub proof fn listed_means_gone(cluster: Cluster, store: Store, entry: Entry) {
  require any machine in cluster.machines { identical(machine.node.store, store) }
  require store.log.has(entry) or store.records().has(entry)
  claim if entry.command is :complete(done) {
    every id in done.members {
      id < cluster.machines.size
        and cluster.machines[id].is_rid_of(done.customer)
        and not cluster.machines[id].node.store.holds(done.customer)
    }
  }

  if entry.command is :complete(done) {
    prove every id in done.members {
      store.asserts(:cleared(id, done.customer))
        and is_true(:cleared(id, done.customer), cluster.machines, cluster.requested)
    }
  }
}

// A store blanks only those whom it has erased, and none erases a customer whom no client named.
pub proof fn erased_only_on_request(cluster: Cluster, customer: CustomerId) {
  require any machine in cluster.machines { machine.node.store.erased.has(customer) }
  claim cluster.requested.has(:erase(customer))

  prove is_true(:requested(customer), cluster.machines, cluster.requested)
}

spec fn is_honest(message: Message, machines: [Machine], requested: [Command]) -> Bool {
  every fact: Fact {
    if message.asserts(fact) { is_true(fact, machines, requested) }
  }
}

type Action = tick | receive(Message) | campaign | take_snapshot

pub fn Cluster.new(settings: Settings, seed: u64) -> Cluster {
  var rng = random.new(seed)
  var machines = List<Machine>()
  for id in 0..settings.machines() {
    invariant machines.size == id
    invariant every machine in machines {
      every fact: Fact { not machine.node.asserts(fact) }
    }

    // A spare draws nothing, so that one which is never admitted leaves the run as it was.
    node_seed = if id < settings.members { rng.next() } else { seed +% u64(id) }
    machines.push(Machine { node: Node.start(Store.new(id), settings, node_seed) })
  }

  network = Network.new(rng.next())
  history = History.new(settings.members, settings.spares)
  Cluster { settings, rng, machines, network, audit: Audit.new(history.standings), history }
}

pub fn Cluster.tick(edit self) {
  @now += 1
  for message in @network.tick() { @deliver(message) }
  for id in 0..@machines.size { @tick_machine(id) }
}

fn Cluster.deliver(edit self, message: Message) {
  proved require is_honest(message, @machines, @requested)

  if not @machines[message.to].is_up { return }
  arrival = LateArrival.of(message, @machines[message.to].node.store)
  @act(message.to, :receive(message))
  if arrival is some(late) {
    @hazards.count_arrival(late, @machines[message.to].node.store)
  }
}

fn Cluster.tick_machine(edit self, id: NodeId) {
  if not @machines[id].is_up { return }
  was_rewriting = @machines[id].node.store.is_rewriting()
  @act(id, :tick)
  if not @machines[id].is_up { return }
  if was_rewriting and @machines[id].writes_to_crash is some(left) {
    @machines[id].writes_to_crash = Count.of(left - 1)
    if left == 1 { @crash(id) }
  }
}

// Has a node act, and sends its messages once they've been audited. `submit`, `revive` and
// `destroy` change a node too, but send nothing.
fn Cluster.act(edit self, id: NodeId, action: Action) {
  proved require @machines[id].is_up
  proved require if action is :receive(message) { is_honest(message, @machines, @requested) }

  // No message gets past the audit.
  claim before Network.send(_, outgoing) { Audit.inspect_sent(message: outgoing) returned _ }

  before = Glance.of(@machines[id].node, @history)
  outcome: List<Message>? = perform(edit @machines[id].node, action) catch _ { none }
  @tell_changes(id, before)
  for customer in added(@machines[id].node.store.erased, before.erased) {
    @hazards.count_erasure(@machines[id].node.store, customer)
  }

  @audit.inspect(edit @history, Inventory.of(@machines[id].node))
  sent = outcome else {
    if before.power != @machines[id].node.store.power { @hazards.split_actions += 1 }
    @lose_power(id)
    return
  }

  for message in sent {
    @audit.inspect_sent(@history, message)
    @network.send(message)
  }
}

// Returns the messages that the node sends.
fn perform(edit node: Node, action: Action) -> List<Message> {
  claim node.settings == (old node).settings and remembers((old node).store, node.store)
  claim every fact: Fact {
    if node.asserts(fact) {
      (old node).asserts(fact)
        or node.knows(fact)
        or (action is :receive(message) and message.asserts(fact))
    }
  }

  claim every fact: Fact {
    if succeeds and any message in result { message.asserts(fact) } {
      node.asserts(fact) or node.knows(fact)
    }
  }

  match action {
    :tick => node.tick()
    :receive(message) => if node.receive(message) is some(reply) { [reply] } else { [] }
    :campaign => node.campaign()
    :take_snapshot => {
      node.take_snapshot()
      []
    }
  }
}

// The network's faults. Only a node's own action can put a message into it.
pub fn Cluster.isolate(edit self, ids: [NodeId]) { @network.isolated = copy ids }

pub fn Cluster.set_conditions(edit self, conditions: Conditions) {
  @network.conditions = conditions
}

pub fn Cluster.hold(edit self, to: NodeId) -> Size { @network.hold(to) }

pub fn Cluster.release(edit self) -> Size { @network.release() }

// Of the members that are up and believe that they lead, the one with the latest term.
pub fn Cluster.leader(self) -> NodeId? {
  leaders = @machines.filter_map(machine => {
    node = machine.node
    is_leading = machine.is_up and node.is_leader() and @history.standings[node.id()].is_member()
    if is_leading { (node.store.term, node.id()) } else { none }
  })

  (try leaders.max()).1
}

// A node that's down, or that loses power before it has written the command, isn't leading.
pub fn Cluster.submit(edit self, id: NodeId, command: Command) -> Answer {
  proved require command.is_request()
  claim every each in @requested { (old @requested).has(each) or each == command }

  if not @machines[id].is_up { return :not_leading }
  @requested = proof_only(@requested + [command])
  answer = @machines[id].node.submit(command) catch _ {
    @lose_power(id)
    return :not_leading
  }

  if answer is :taken(position) {
    @history.note_taken(position, command)
    @audit.inspect(edit @history, Inventory.of(@machines[id].node))
  }

  answer
}

pub fn Cluster.campaign(edit self, id: NodeId) {
  if @is_up_or_say(id) { @act(id, :campaign) }
}

pub fn Cluster.take_snapshot(edit self, id: NodeId) {
  if not @is_up_or_say(id) { return }
  if @machines[id].node.can_take_snapshot() {
    @act(id, :take_snapshot)
  } else {
    @tell("{name_of(id)} knows of no committed entry in its log, so it takes no snapshot")
  }
}

pub fn Cluster.crash(edit self, id: NodeId) {
  if not @is_up_or_say(id) { return }
  @machines[id].is_up = false
  if @machines[id].node.store.is_rewriting() {
    @hazards.interrupted_rewrites += 1
    @tell("{name_of(id)} crashes in the middle of a rewrite")
  } else {
    @tell("{name_of(id)} crashes")
  }
}

// Sets a node to crash once its rewrites have made this many more writes.
pub fn Cluster.interrupt(edit self, id: NodeId, writes: Count?) {
  @machines[id].writes_to_crash = writes
}

// Sets a node to crash when its power runs out, even between two writes of one action.
pub fn Cluster.set_power(edit self, id: NodeId, power: Power) {
  @machines[id].node.set_power(power)
}

fn Cluster.lose_power(edit self, id: NodeId) {
  @set_power(id, Power {})
  @crash(id)
}

// Starts a crashed node again, from the disk that it had.
pub fn Cluster.revive(edit self, id: NodeId) {
  if @is_gone_and_say(id) { return }
  if @machines[id].is_up {
    @tell("{name_of(id)} is already up")
    return
  }

  missed = @history.erased.difference(@machines[id].node.store.erased).size
  if missed > 0 {
    @hazards.stale_revivals += 1
    @tell("{name_of(id)} comes back, having missed {missed.with_noun("erasure", "erasures")}")
  } else {
    @tell("{name_of(id)} comes back")
  }

  @machines[id].is_up = true
  @machines[id].node = Node.start(copy @machines[id].node.store, @settings, @rng.next())
  @audit.inspect(edit @history, Inventory.of(@machines[id].node))
}

// Stops a node for good and removes its files, if its retirement is committed.
pub fn Cluster.destroy(edit self, id: NodeId) {
  claim every other in 0..@machines.size {
    if other == id and (old @history).standings.get(id) == Standing.retired {
      @machines[id].is_destroyed
    } else {
      identical(@machines[other], (old @machines)[other])
    }
  }

  if @is_gone_and_say(id) { return }
  if @history.standings[id] is not :retired {
    @tell("{name_of(id)} isn't retired, so its disk is kept")
    return
  }

  node = Node.start(Store.new(id), @settings, 0)
  @machines[id] = Machine { node, is_up: false, is_destroyed: true }
  @tell("{name_of(id)}'s disk is destroyed")
}

fn Cluster.is_gone_and_say(edit self, id: NodeId) -> Bool {
  if @machines[id].is_destroyed { @tell("{name_of(id)} is gone for good") }
  @machines[id].is_destroyed
}

fn Cluster.is_up_or_say(edit self, id: NodeId) -> Bool {
  if not @machines[id].is_up { @tell("{name_of(id)} is down") }
  @machines[id].is_up
}

// Whether there's a leader, and all that can be done with the members that it reaches is done.
pub fn Cluster.is_settled(self) -> Bool {
  leader = @leader() else return false
  store = @machines[leader].node.store
  var reached = Set<NodeId>()
  for id, machine in @machines {
    if not machine.is_up or not @history.standings[id].is_member() { continue }
    if machine.node.store.is_rewriting() { return false }
    if not @network.connects(leader, id) { continue }
    if machine.node.store.term != store.term { return false }
    if machine.node.commit != store.last().number { return false }
    if @history.standings[id] is :joining { return false }
    reached.add(id)
  }

  // An erasure may be left open only for members that can't be asked.
  @machines[leader].node.awaited().all((_, members) => {
    not members.is_empty() and not members.any(id => reached.has(id))
  })
}

// Runs until something is true, and returns false if it never was. It allows time for elections,
// and for the whole log to be sent several times over.
pub fn Cluster.run_until(edit self, is_done: fn(Cluster) -> Bool) -> Bool {
  longest = @machines.map(machine => machine.node.store.last().number).max() else 0
  for _ in 0..500 + 20 * longest {
    if is_done(self) { return true }
    @tick()
  }

  is_done(self)
}
