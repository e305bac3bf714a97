// The story of a run. It's told from how each node changes, and never quotes a customer's details.
part of cluster

// Enough of a node to tell what an action changed. Its sets only grow, and keep their order.
type Glance {
  is_leader: Bool,
  term: Int,
  base: Int,
  erased: Size,
  cleared: Size,
  power: Power,
  committed: Size,  // how many entries any node had committed
}

fn Glance.of(node: Node, history: History) -> Glance {
  Glance {
    is_leader: node.is_leader(),
    term: node.store.term,
    base: node.store.base().number,
    erased: node.store.erased.size,
    cleared: node.store.cleared.size,
    power: node.store.power,
    committed: history.committed.size,
  }
}

// Adds an event to the story, with its tick.
pub fn Cluster.tell(edit self, event: Str) { @print("{"{@now}".pad_start(5)}  {event}\n") }

// Adds lines that aren't events, such as a report.
pub fn Cluster.print(edit self, lines: Str) { @story.add(lines) }

fn Cluster.tell_changes(edit self, id: NodeId, before: Glance) {
  node = @machines[id].node
  store = node.store
  var events = List<Text>()
  was_leading_this_term = before.is_leader and before.term == store.term
  if node.is_leader() and not was_leading_this_term { events.push("leads term {store.term}") }
  for customer in added(store.erased, before.erased) {
    events.push("applies the erasure of customer {Int(customer)}")
  }

  for customer in added(store.cleared, before.cleared) {
    events.push("is rid of customer {Int(customer)}'s details")
  }

  if node.commit > before.committed { events += first_commits(node, before.committed) }
  if store.base().number != before.base { events.push("saves snapshot {store.base().number}") }
  for event in events { @tell("{name_of(id)} {event}") }
}

// A change or a completion is told once, of the first node to commit it. That node may have moved
// the entry to a snapshot in the same action.
fn first_commits(node: Node, committed: Size) -> List<Text> {
  var changes = List<Text>(), completions = List<Text>()
  for file in [node.store.records(), node.store.log[..]] {
    for entry in file[file.partition_point(each => each.position.number <= committed)..] {
      if entry.position.number > node.commit { break }
      match entry.command {
        :change(change) => changes.push(told(change))
        :complete(done) =>
          completions.push("calls the erasure of customer {Int(done.customer)} complete")
        :order(_, _) | :erase(_) | :begin_term => {}
      }
    }
  }

  changes + completions
}

fn told(change: Change) -> Text {
  match change {
    :retire(id) => "retires {name_of(id)}"
    :admit(id) => "admits {name_of(id)}"
    :promote(id) => "promotes {name_of(id)}"
  }
}

fn added(customers: Set<CustomerId>, old_size: Size) -> List<CustomerId> {
  List.filled_by(customers.size - old_size, at => customers.key_at(old_size + at))
}
