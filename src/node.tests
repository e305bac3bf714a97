// These tests pass messages by hand, so that they can choose what's late or lost.
import ./samples { ada, blank_order, bo, entry, order_by }

// Three nodes, of which the first leads, and all have its first entry.
fn trio(settings: Settings = Settings {}) -> List<Node> {
  var nodes = List.filled_by(3, id => Node.start(Store.new(id), settings, u64(id)))
  deliver(edit nodes, nodes[0].campaign())
  run(edit nodes, 3)
  nodes
}

// Delivers these messages and their replies.
fn deliver(edit nodes: List<Node>, sent: [Message]) {
  for message in sent {
    if nodes[message.to].receive(message) is some(reply) { _ = nodes[reply.to].receive(reply) }
  }
}

// Runs for some ticks, with one node stopped if `without` names it.
fn run(edit nodes: List<Node>, ticks: Int, without: NodeId? = none) {
  for _ in 0..ticks {
    for id in 0..nodes.size {
      if id != without {
        deliver(edit nodes, nodes[id].tick().filter(sent => sent.to != without))
      }
    }
  }
}

test "an entry commits once a majority has it" {
  var nodes = trio()
  expect nodes[1].submit(order_by(ada)) is :not_leading
  expect nodes[0].submit(order_by(ada)) == :taken(Position { number: 2, term: 1 })
  _ = nodes[0].tick()
  expect nodes[0].commit == 1

  run(edit nodes, 2, without: 2)
  expect nodes.map(node => node.commit) == [2, 2, 1]
}

test "a straggler isn't elected, and nobody votes twice in a term" {
  var nodes = trio()
  _ = nodes[0].submit(order_by(ada))
  run(edit nodes, 2, without: 2)
  deliver(edit nodes, nodes[2].campaign())
  expect not nodes[2].is_leader()

  first = nodes[0].campaign()[1]
  second = nodes[1].campaign()[1]
  expect nodes[2].receive(first)?.body == Body.vote
  nodes[2] = Node.start(nodes[2].store, Settings {}, 0)
  expect nodes[2].receive(second) is none
}

test "a deposed leader's uncommitted entry is replaced" {
  var nodes = trio()
  _ = nodes[0].submit(order_by(ada))
  deliver(edit nodes, nodes[1].campaign().filter(sent => sent.to == 2))
  _ = nodes[1].submit(order_by(bo))
  run(edit nodes, 4)

  log = [entry(1, :begin_term), entry(2, :begin_term, term: 2), entry(3, order_by(bo), term: 2)]
  expect nodes.all(node => node.store.log == log and node.commit == 3)
}

test "a late append doesn't drop later entries" {
  var nodes = trio()
  _ = nodes[0].submit(order_by(ada))
  late = nodes[0].tick()
  _ = nodes[0].submit(order_by(bo))
  run(edit nodes, 2)
  deliver(edit nodes, late)
  expect nodes.all(node => node.store.last().number == 3)
}

test "an earlier term's entry isn't committed by counting its copies" {
  var nodes = trio(Settings { batch: 1 })
  _ = nodes[0].submit(order_by(ada))
  deliver(edit nodes, nodes[0].campaign())
  deliver(edit nodes, nodes[0].tick())
  deliver(edit nodes, nodes[0].tick())
  expect nodes.map(node => node.store.last().number) == [3, 2, 2]
  _ = nodes[0].tick()
  expect nodes[0].commit == 1
}

// A trio whose last node missed these commands, which the others now have only in a snapshot.
fn trio_with_straggler(commands: [Command]) -> List<Node> {
  require commands.all(command => command is :order(_, some(_)) | :erase(_))

  var nodes = trio(Settings { batch: 1, snapshot_every: 100 })
  for command in commands { _ = nodes[0].submit(command) }
  run(edit nodes, commands.size + 2, without: 2)
  nodes[0].take_snapshot()
  nodes[1].take_snapshot()
  nodes
}

test "a snapshot takes the place of committed entries, and the newest two are kept" {
  var nodes = trio(Settings { batch: 1, snapshot_every: 2 })
  for _ in 0..6 { _ = nodes[0].submit(order_by(ada)) }
  run(edit nodes, 8)
  store = nodes[0].store
  expect store.snapshots.map(snapshot => snapshot.last.number) == [4, 6]
  expect store.records().map(record => record.position.number) == [2, 3, 4, 5, 6]
  expect store.log == [entry(7, order_by(ada))]
}

test "a download carries on through a crash, a new leader and a newer snapshot" {
  var nodes = trio_with_straggler([order_by(ada), order_by(bo), order_by(ada)])
  run(edit nodes, 2)
  nodes[2] = Node.start(nodes[2].store, Settings {}, 0)
  expect nodes[2].store.download == [entry(2, order_by(ada)), entry(3, order_by(bo))]

  deliver(edit nodes, nodes[1].campaign())
  _ = nodes[1].submit(order_by(bo))
  run(edit nodes, 4, without: 2)
  nodes[1].take_snapshot()
  run(edit nodes, 3)
  expect nodes[2].commit == 6 and nodes[2].store.download.is_empty()
  expect nodes[2].store.records() == nodes[1].store.records()
}

test "a late chunk doesn't drop entries that a node has acknowledged since" {
  var nodes = trio()
  _ = nodes[0].submit(order_by(ada))
  _ = nodes[0].submit(order_by(bo))
  deliver(edit nodes, nodes[0].tick())
  log = copy nodes[2].store.log
  expect log.size == 3 and nodes[2].commit == 1

  chunk = Chunk { last: log[1].position, offset: 0, records: [log[1]], is_final: true }
  reply = nodes[2].receive(Message { from: 0, to: 2, term: 1, body: :update(:chunk(chunk), []) })
  expect reply?.body == Body.progress(:matched(2), []) and nodes[2].store.log == log
}

test "an erasure isn't applied until it's committed" {
  var nodes = trio()
  _ = nodes[0].submit(:erase(ada))
  deliver(edit nodes, nodes[0].tick())
  expect nodes.all(node => node.store.last().number == 2 and node.store.erased.is_empty())

  run(edit nodes, 1)
  expect nodes.all(node => node.store.erased.keys() == [ada])
}

test "an order that was sent before an erasure, and arrives after it, is stored blank" {
  var nodes = trio(Settings { batch: 1 })
  _ = nodes[0].submit(order_by(ada))
  first = nodes[0].tick()
  deliver(edit nodes, first)
  _ = nodes[0].submit(order_by(ada, 7))
  late = nodes[0].tick()[1]
  _ = nodes[0].submit(:erase(ada))
  run(edit nodes, 3, without: 2)

  // The news of the erasure overtakes the order, on a repeat of the first message.
  :update(repeated, _) = first[1].body else panic("a leader sends updates")
  deliver(edit nodes, [Message { ..first[1], body: :update(repeated, [ada]) }, late])
  expect nodes[2].store.entry(3) == entry(3, blank_order(7))
}

test "a later order by an erased customer is refused, and nobody else's is" {
  var nodes = trio()
  _ = nodes[0].submit(:erase(ada))
  run(edit nodes, each(0, 2))
  expect nodes[0].submit(order_by(ada)) is :barred
  expect nodes[0].submit(order_by(bo)) is :taken(_)
  run(edit nodes, 2)
  expect nodes.all(node => node.store.entry(3) == entry(3, order_by(bo)))
}

test "a transfer that's under way is screened at both ends" {
  var nodes = trio_with_straggler([order_by(ada), order_by(ada), order_by(bo)])
  run(edit nodes, 1)
  late = nodes[0].tick()[1]
  expect late.body is :update(:chunk(chunk), _) and chunk.records == [entry(3, order_by(ada))]

  _ = nodes[0].submit(:erase(ada))
  run(edit nodes, 2, without: 2)
  :update(:chunk(fresh), erasures) = nodes[0].tick()[1].body else panic("the transfer goes on")
  expect fresh.records == [entry(3, blank_order())] and erasures == [ada]

  // A chunk that can't be used yet still brings the news.
  early = Chunk { ..fresh, offset: 2, records: [entry(4, order_by(bo))], is_final: true }
  deliver(edit nodes, [Message { ..late, body: :update(:chunk(early), erasures) }, late])
  expect nodes[2].store.download[1] == entry(3, blank_order())

  run(edit nodes, 1)
  expect nodes[2].store.records()
    == [entry(2, blank_order()), entry(3, blank_order()), entry(4, order_by(bo))]
}

test "a node rewrites its files by itself, and picks up again after a crash" {
  var nodes = trio_with_straggler([order_by(ada), order_by(bo), order_by(ada)])
  _ = nodes[0].submit(:erase(ada))
  run(edit nodes, 3, without: 2)
  expect nodes[1].store.draft is not none and nodes[1].store.holds(ada)

  nodes[1] = Node.start(nodes[1].store, Settings {}, 0)
  expect nodes[1].store.draft is none
  for _ in 0..3 { _ = nodes[1].tick() }
  expect nodes[1].store.cleared.has(ada)
  expect nodes[1].store.records()
    == [entry(2, blank_order()), entry(3, order_by(bo)), entry(4, blank_order())]
}

test "an erasure waits for the last member, even across a change of leader" {
  var nodes = trio()
  _ = nodes[0].submit(order_by(ada))
  run(edit nodes, 2)
  _ = nodes[0].submit(:erase(ada))
  run(edit nodes, 100, without: 2)
  expect nodes.map(node => node.store.cleared.has(ada)) == [true, true, false]
  expect nodes.all(node => node.store.completed.is_empty())

  deliver(edit nodes, nodes[1].campaign())
  run(edit nodes, 10)
  expect nodes.all(node => node.store.completed.has(ada) and not node.store.holds(ada))
  expect nodes[1].store.log.count(each => each.command is :complete(_)) == 1
}

test "a member that has applied an erasure doesn't confirm it until its rewrite is done" {
  var nodes = trio()
  _ = nodes[0].submit(order_by(ada))
  run(edit nodes, 2)
  _ = nodes[0].submit(:erase(ada))

  // The last node answers messages, but gets no ticks to rewrite in.
  for _ in 0..10 {
    for id in 0..2 { deliver(edit nodes, nodes[id].tick()) }
  }

  expect nodes[2].store.erased.has(ada) and nodes[0].store.completed.is_empty()
  run(edit nodes, 6)
  expect nodes[0].store.completed.has(ada)
}

test "wherever the power goes, a downloaded snapshot isn't saved before its erasures" {
  var node = Node.start(Store.new(1), Settings {}, 0)
  records = [entry(2, order_by(ada)), entry(3, :erase(ada))]
  chunk = Chunk { last: records[1].position, offset: 0, records, is_final: true }

  // The writes are of the term, the download, the erasure and the snapshot.
  writes = each(0..=4)
  node.set_power(Power { writes_left: writes })
  message = Message { from: 0, to: 1, term: 1, body: :update(:chunk(chunk), []) }
  reply = node.receive(message) catch _ { none }
  expect (node.store.term == 1) == (writes >= 1)
  expect node.store.erased.has(ada) == (writes >= 3)
  expect (node.store.base().number == 3) == (writes == 4) and (reply is not none) == (writes == 4)
}

test "a retirement that comes in a snapshot needs no note, and so no write of its own" {
  var node = Node.start(Store.new(1), Settings {}, 0)
  records = [entry(2, :change(:retire(2)))]
  chunk = Chunk { last: records[0].position, offset: 0, records, is_final: true }
  _ = node.receive(Message { from: 0, to: 1, term: 1, body: :update(:chunk(chunk), []) })
  expect node.is_saved_as_committed(2) and node.store.retirement_notes.is_empty()
}

test "a vote or an acknowledgement from an earlier term counts for nothing" {
  var nodes = trio()
  vote = nodes[1].receive(nodes[0].campaign()[0]) else panic("its log is as good as the voter's")
  requests = nodes[0].campaign()
  _ = nodes[0].receive(vote)
  expect not nodes[0].is_leader()

  deliver(edit nodes, requests)
  _ = nodes[0].receive(Message { ..vote, body: :progress(:matched(2), []) })
  _ = nodes[0].tick()
  expect nodes[0].is_leader() and nodes[0].store.last().number == 2 and nodes[0].commit == 1
}

test "a node that has stood in vain stands again only once a majority would vote for it" {
  var nodes = trio()
  is_behind = each(true, false)
  if is_behind {
    _ = nodes[0].submit(order_by(ada))
    run(edit nodes, 2, without: 2)
  }

  for _ in 0..200 { _ = nodes[2].tick() }
  expect nodes[2].store.term == 2

  // Only this node's clock runs, so nobody else stands.
  for _ in 0..31 { deliver(edit nodes, nodes[2].tick()) }
  expect nodes[2].is_leader() != is_behind
  expect nodes[2].store.term == if is_behind { 2 } else { 3 }
}
