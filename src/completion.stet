// The evidence that an erasure is complete. Only a Store can make a Confirmation, and only this
// module can make a Completion, so no other code can call an erasure complete.
import ./entries { CustomerId }
import ./members { NodeId }
import ./store { Confirmation }

pub type Completion {
  pub readonly customer: CustomerId,
  pub readonly members: Frozen<List<NodeId>>,  // at its place in the log
  pub readonly confirmations: List<Confirmation>,
}
  // An erasure is complete only if every member has confirmed that very erasure.
  claim every member in @members {
    @confirmations.any(each => each.node == member and each.customer == @customer)
  }

// Returns none unless every member has confirmed this customer's erasure.
pub fn Completion.of(
  customer: CustomerId,
  members: [NodeId],
  confirmations: [Confirmation],
) -> Completion? {
  claim (result is not none) == every member in members {
    confirmations.any(each => each.node == member and each.customer == customer)
  }

  claim if result is some(made) { made.customer == customer and made.members == members }

  for member in members {
    if not confirmations.any(each => each.node == member and each.customer == customer) {
      return none
    }
  }

  Completion { customer, members: Frozen.of(copy members), confirmations: copy confirmations }
}
