// The facts that nodes take each other's word for. This module is only for proofs: each part of
// a node claims that it asserts no fact that it wasn't told or doesn't know at first hand, and the
// cluster puts those claims together to show that all that's asserted is true.
import ./entries { Command, CustomerId, Entry }
import ./members { NodeId }

pub type Fact =
  | requested(CustomerId)        // A client asked for this customer's erasure.
  | cleared(NodeId, CustomerId)  // This node is rid of the details, as `Store.cleared` records.
  // This node is cleared, or a completion may not have needed it to be: it isn't one of the first
  // members, or a client has asked for its retirement.
  | accounted_for(NodeId, CustomerId)

// A completion speaks for the members that it lists, and for all of the first members who are left.
pub spec fn asserts(command: Command, fact: Fact) -> Bool {
  match fact {
    :requested(customer) => command is :erase(named) and named == customer
    :cleared(node, customer) => command is :complete(completion)
      and completion.customer == customer
      and completion.members.has(node)
    :accounted_for(node, customer) => (command is :complete(completion)
        and completion.customer == customer)
      or (command is :change(:retire(retired)) and retired == node)
  }
}

pub spec fn any_asserts(entries: [Entry], fact: Fact) -> Bool {
  any entry in entries { asserts(entry.command, fact) }
}
