// These tests pass messages by hand, so that they can choose what's late or lost.
import ./samples { ada, bo, entry, order_by }

// Three nodes, of which the first leads, and all have its first entry.
fn trio(settings: Settings = Settings {}) -> List<Node> {
  var nodes = List.filled_by(3, id => Node.start(Store.new(id), settings, u64(id)))
  deliver(edit nodes, nodes[0].campaign())
  run(edit nodes, 3)
  nodes
}

// Delivers these messages and their replies.
fn deliver(edit nodes: List<Node>, sent: [Message]) {
  for message in sent {
    if nodes[message.to].receive(message) is some(reply) { _ = nodes[reply.to].receive(reply) }
  }
}

// Runs for some ticks, with one node stopped if `without` names it.
fn run(edit nodes: List<Node>, ticks: Int, without: NodeId? = none) {
  for _ in 0..ticks {
    for id in 0..nodes.size {
      if id != without {
        deliver(edit nodes, nodes[id].tick().filter(sent => sent.to != without))
      }
    }
  }
}

test "an entry commits once a majority has it" {
  var nodes = trio()
  expect nodes[1].submit(order_by(ada)) is none
  expect nodes[0].submit(order_by(ada)) == Position { number: 2, term: 1 }
  _ = nodes[0].tick()
  expect nodes[0].commit == 1

  run(edit nodes, 2, without: 2)
  expect nodes.map(node => node.commit) == [2, 2, 1]
}

test "a straggler isn't elected, and nobody votes twice in a term" {
  var nodes = trio()
  _ = nodes[0].submit(order_by(ada))
  run(edit nodes, 2, without: 2)
  deliver(edit nodes, nodes[2].campaign())
  expect not nodes[2].is_leader()

  first = nodes[0].campaign()[1]
  second = nodes[1].campaign()[1]
  expect nodes[2].receive(first)?.body == Body.vote
  nodes[2] = Node.start(nodes[2].store, Settings {}, 0)
  expect nodes[2].receive(second) is none
}

test "a deposed leader's uncommitted entry is replaced" {
  var nodes = trio()
  _ = nodes[0].submit(order_by(ada))
  deliver(edit nodes, nodes[1].campaign().filter(sent => sent.to == 2))
  _ = nodes[1].submit(order_by(bo))
  run(edit nodes, 4)

  log = [entry(1, :begin_term), entry(2, :begin_term, term: 2), entry(3, order_by(bo), term: 2)]
  expect nodes.all(node => node.store.log == log and node.commit == 3)
}

test "a late append doesn't drop later entries" {
  var nodes = trio()
  _ = nodes[0].submit(order_by(ada))
  late = nodes[0].tick()
  _ = nodes[0].submit(order_by(bo))
  run(edit nodes, 2)
  deliver(edit nodes, late)
  expect nodes.all(node => node.store.last().number == 3)
}

test "an earlier term's entry isn't committed by counting its copies" {
  var nodes = trio(Settings { batch: 1 })
  _ = nodes[0].submit(order_by(ada))
  deliver(edit nodes, nodes[0].campaign())
  deliver(edit nodes, nodes[0].tick())
  deliver(edit nodes, nodes[0].tick())
  expect nodes.map(node => node.store.last().number) == [3, 2, 2]
  _ = nodes[0].tick()
  expect nodes[0].commit == 1
}
