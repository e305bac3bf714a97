// The story of a run. It's told from how each node changes, and never quotes a customer's details.
part of cluster

// How often a run met the cases that make erasure hard. A run that met none has shown little.
pub data Hazards {
  stale_revivals: Int = 0,  // A node came back without an erasure that was committed.
  interrupted_rewrites: Int = 0,
  screened_transfers: Int = 0,  // A node applied an erasure while its download held the details.
  screened_drafts: Int = 0,     // The same, while its draft held them.
  late_messages: Int = 0,       // Details reached a node that had already erased them.
  screened_entries: Int = 0,    // It had yet to log such an order, and so had to blank it.
  split_actions: Int = 0,       // A node crashed between two writes of one action.
}

pub fn Hazards.add(edit self, other: Hazards) {
  @stale_revivals += other.stale_revivals
  @interrupted_rewrites += other.interrupted_rewrites
  @screened_transfers += other.screened_transfers
  @screened_drafts += other.screened_drafts
  @late_messages += other.late_messages
  @screened_entries += other.screened_entries
  @split_actions += other.split_actions
}

// Enough of a node to tell what an action changed. Its sets only grow, and keep their order.
type Glance {
  is_leader: Bool,
  term: Int,
  base: Int,
  erased: Size,
  cleared: Size,
  completed: Size,
  power: Power,
}

fn Glance.of(node: Node) -> Glance {
  Glance {
    is_leader: node.is_leader(),
    term: node.store.term,
    base: node.store.base().number,
    erased: node.store.erased.size,
    cleared: node.store.cleared.size,
    completed: node.store.completed.size,
    power: node.store.power,
  }
}

pub fn Cluster.log(edit self, event: Str) { @print("{"{@now}".pad_start(5)}  {event}\n") }

// Adds lines that aren't events, such as a report.
pub fn Cluster.print(edit self, lines: Str) { @journal.add(lines) }

fn Cluster.log_changes(edit self, id: NodeId, before: Glance) {
  node = @machines[id].node
  store = node.store
  var events = List<Text>()
  was_leading_this_term = before.is_leader and before.term == store.term
  if node.is_leader() and not was_leading_this_term { events.push("leads term {store.term}") }
  for customer in added(store.erased, before.erased) {
    events.push("applies the erasure of customer {Int(customer)}")
    if store.download.any(record => record.customer() == customer) {
      @hazards.screened_transfers += 1
    }

    if store.draft is some(draft) and draft.records.any(record => record.customer() == customer) {
      @hazards.screened_drafts += 1
    }
  }

  for customer in added(store.cleared, before.cleared) {
    events.push("is rid of customer {Int(customer)}'s details")
  }

  if node.commit > @history.committed.size {
    for change in store.changes {
      if not @history.changes.has(change) and node.is_committed(change) {
        events.push(told(change))
      }
    }
  }

  for customer in added(store.completed, before.completed) {
    if not @history.completed.has(customer) {
      events.push("calls the erasure of customer {Int(customer)} complete")
    }
  }

  if store.base().number != before.base { events.push("saves snapshot {store.base().number}") }
  for event in events { @log("{name_of(id)} {event}") }
}

fn told(change: Change) -> Text {
  match change {
    :retire(id) => "retires {name_of(id)}"
    :admit(id) => "admits {name_of(id)}"
    :promote(id) => "promotes {name_of(id)}"
  }
}

fn added(customers: Set<CustomerId>, old_size: Size) -> List<CustomerId> {
  List.filled_by(customers.size - old_size, at => customers.key_at(old_size + at))
}
