// The two facts that nodes take each other's word for. This module is only for proofs: each part of
// a node claims that it asserts no fact that it wasn't told or doesn't know at first hand, and the
// cluster puts those claims together to show that all that's asserted is true.
import ./entries { Command, CustomerId, Entry }
import ./members { NodeId }

pub type Fact =
  | requested(CustomerId)        // A client asked for this customer's erasure.
  | cleared(NodeId, CustomerId)  // This node is rid of the customer's details, if it's a member.

// A completion is taken as a statement about every node, whatever number of members it counts.
pub spec fn asserts(command: Command, fact: Fact) -> Bool {
  match fact {
    :requested(customer) => command is :erase(named) and named == customer
    :cleared(_, customer) => command is :complete(completion) and completion.customer == customer
  }
}

pub spec fn any_asserts(entries: [Entry], fact: Fact) -> Bool {
  any entry in entries { asserts(entry.command, fact) }
}
