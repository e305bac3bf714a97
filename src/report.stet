// Says which nodes and messages still hold what. It reads each disk directly, even that of a node
// that's down.
import unicode
import ./cluster { Cluster, Machine }
import ./entries { Command, CustomerId }
import ./inventory { Inventory }
import ./members { NodeId, Standing, name_of }
import ./store { Store }

// Each node's totals, and then where each customer's details are.
pub fn report(cluster: Cluster) -> Text {
  var text = "\nReport at tick {cluster.now}\n" + indented(node_table(cluster))
  holdings = cluster.machines.map(machine => holdings_of(Inventory.of(machine.node)))
  awaited = cluster.leader().map(id => cluster.machines[id].node.awaited()) else Map()
  receivers = receivers_of_erased(cluster)
  var customers = copy cluster.history.erased
  for held in holdings { customers.extend(held.keys()) }

  for customer in customers.into_list().sorted_by(each => Int(each)) {
    var rows = List<List<Text>>()
    for id, machine in cluster.machines {
      if cluster.history.standings[id] is :spare or machine.is_destroyed { continue }
      var row: List<Text> = [name_of(id)]
      if cluster.history.erased.has(customer) { row.push(stage_of(machine.node.store, customer)) }
      row.push(holdings[id].get(customer)?.join("; ") else "nothing")
      rows.push(row)
    }

    status = status_of(cluster, customer, awaited.get(customer) else [])
    text.add("Customer {Int(customer)}: {status}\n{indented(rows)}")
    if receivers.get(customer) is some(ids) { text.add(network_line(ids)) }
  }

  text + "\n"
}

fn node_table(cluster: Cluster) -> List<List<Text>> {
  var rows: List<List<Text>> = [["node", "state", "term", "committed", "orders", "total"]]
  for id, machine in cluster.machines {
    node = machine.node
    totals = node.store.totals(node.commit)
    rows.push([
      name_of(id),
      state_of(machine, cluster.history.standings[id]),
      "{node.store.term}",
      "{node.commit}",
      "{totals.orders}",
      totals.amount_text(),
    ])
  }

  rows
}

fn state_of(machine: Machine, standing: Standing) -> Str {
  if machine.is_destroyed { return "destroyed" }
  if standing is :retired { return "retired" }
  if not machine.is_up { return "down" }
  if machine.node.is_leader() { return "leader" }
  if standing is :voter { "up" } else { standing.name }
}

// For each customer, the files that hold their details, each as in "log: 2, 5".
fn holdings_of(inventory: Inventory) -> Map<CustomerId, List<Text>> {
  var holdings = Map<CustomerId, List<Text>>()
  for file in inventory.files {
    var numbers = Map<CustomerId, List<Text>>()
    for entry in file.entries {
      customer = entry.customer() else continue
      numbers.get_or_insert(customer, []).push("{entry.position.number}")
    }

    for customer, held in numbers {
      holdings.get_or_insert(customer, []).push("{file.name.label()}: {held.join(", ")}")
    }
  }

  holdings
}

// For each erased customer, the receiver of each message that carries their details.
fn receivers_of_erased(cluster: Cluster) -> Map<CustomerId, List<NodeId>> {
  var receivers = Map<CustomerId, List<NodeId>>()
  for message in cluster.network.messages() {
    for customer in Set.of(message.entries().filter_map(entry => entry.customer())) {
      if cluster.history.erased.has(customer) {
        receivers.get_or_insert(customer, []).push(message.to)
      }
    }
  }

  receivers
}

fn network_line(receivers: [NodeId]) -> Text {
  counts = receivers.sorted().group_by(id => id).map((id, copies) => {
    "{copies.size.with_noun("message", "messages")} for {name_of(id)}"
  })

  "  in the network: {counts.join(", ")}\n"
}

// `awaited` has the members whose confirmations the leader lacks.
fn status_of(cluster: Cluster, customer: CustomerId, awaited: [NodeId]) -> Text {
  claim if result == "erasure complete" {
    every machine in cluster.machines { not machine.node.store.holds(customer) }
  }

  // Nobody will tell a retired node of the erasure later, so by then each has to screen for it.
  claim if result == "erasure complete" {
    every id, machine in cluster.machines {
      if cluster.history.standings.get(id) == Standing.retired {
        machine.is_destroyed or machine.node.store.erased.has(customer)
      }
    }
  }

  if cluster.history.completed.has(customer) { return complete_status(cluster, customer) }
  if not cluster.history.erased.has(customer) { return "not erased" }
  late = late_members(cluster, customer, awaited)
  if late.is_empty() {
    return "erasure not complete, waiting for a leader to record it"
  }

  "erasure not complete, waiting for {names_of(late)}"
}

fn complete_status(cluster: Cluster, customer: CustomerId) -> Text {
  holders = holders_of(cluster, customer)
  at_risk = at_risk_of(cluster, customer)
  var caveats = List<Text>()
  if not holders.is_empty() { caveats.push("still held by retired {names_of(holders)}") }
  if not at_risk.is_empty() {
    caveats.push("could still reach retired {names_of(at_risk)}")
  }

  if caveats.is_empty() { return "erasure complete" }
  "erasure complete, but {caveats.join(", and ")}"
}

fn names_of(ids: [NodeId]) -> Text { ids.map(name_of).join(", ") }

// A member that's rid of the details still holds up the erasure until the leader has its word.
fn late_members(cluster: Cluster, customer: CustomerId, awaited: [NodeId]) -> List<NodeId> {
  cluster.machines.filter_map(machine => {
    id = machine.node.id()
    is_late = awaited.has(id) or not machine.node.store.cleared.has(customer)
    if is_late and cluster.history.standings[id].is_member() { id } else { none }
  })
}

// The machines whose files hold the details, whatever their standing.
fn holders_of(cluster: Cluster, customer: CustomerId) -> List<NodeId> {
  claim every id, machine in cluster.machines {
    result.has(id) == machine.node.store.holds(customer)
  }

  var holders = List<NodeId>()
  for id, machine in cluster.machines {
    // A store that's cleared is proved to hold nothing, so skipping it saves reading all its files.
    store = machine.node.store
    if not store.cleared.has(customer) and store.holds(customer) { holders.push(id) }
  }

  holders
}

// The retired nodes that don't hold the details, but would store them if they came.
fn at_risk_of(cluster: Cluster, customer: CustomerId) -> List<NodeId> {
  claim every id, machine in cluster.machines {
    result.has(id)
      == (cluster.history.standings.get(id) == Standing.retired
        and not machine.is_destroyed
        and not machine.node.store.erased.has(customer)
        and not machine.node.store.holds(customer))
  }

  var at_risk = List<NodeId>()
  for id, machine in cluster.machines {
    if cluster.history.standings[id] is not :retired or machine.is_destroyed { continue }
    store = machine.node.store
    if not store.erased.has(customer) and not store.holds(customer) { at_risk.push(id) }
  }

  at_risk
}

fn stage_of(store: Store, customer: CustomerId) -> Str {
  if store.cleared.has(customer) { return "cleared" }
  if store.erased.has(customer) { "rewriting" } else { "unaware" }
}

// Every entry in each of one node's files, with any details.
pub fn dump(cluster: Cluster, id: NodeId) -> Text {
  var text = "\n"
  for file in Inventory.of(cluster.machines[id].node).files {
    var rows = List<List<Text>>()
    for entry in file.entries {
      rows.push(["{entry.position.number}", "term {entry.position.term}", describe(entry.command)])
    }

    text.add("{name_of(id)}'s {file.name.label()}\n")
    text.add(if rows.is_empty() { "  empty\n" } else { indented(rows) })
  }

  text + "\n"
}

fn describe(command: Command) -> Text {
  match command {
    :order(amount, some(buyer)) =>
      "order {amount} by customer {Int(buyer.customer)}, {buyer.details}"
    :order(amount, none) => "order {amount}, blank"
    :erase(customer) => "erase customer {Int(customer)}"
    :complete(completion) => "erasure of customer {Int(completion.customer)} complete"
    :change(:retire(id)) => "retire {name_of(id)}"
    :change(:admit(id)) => "admit {name_of(id)}"
    :change(:promote(id)) => "promote {name_of(id)}"
    :begin_term => "new leader"
  }
}

// A table, in which any control characters have been replaced.
fn indented(rows: [List<Text>]) -> Text {
  unicode.format_table(rows, []).lines().map(line => "  {line}\n").join("")
}
