import ./members { NodeId }
import ./samples { ada, bo }
import ./store { Store }

fn confirmed_by(node: NodeId, customer: CustomerId) -> Confirmation {
  var store = Store.new(node)
  store.apply_erasure(customer)
  expect store.confirm(customer) is none
  store.continue_rewrite(1)
  store.confirm(customer) else panic("an empty store has nothing to rewrite")
}

test "neither a repeat nor another customer's confirmation stands in for a member" {
  var confirmations: List<Confirmation> = [confirmed_by(0, ada), confirmed_by(1, ada)]
  confirmations += [confirmed_by(1, ada), confirmed_by(2, bo), confirmed_by(3, ada)]
  expect Completion.of(ada, [0, 1, 2], confirmations) is none
  expect Completion.of(ada, [0, 1, 2], confirmations + [confirmed_by(2, ada)])?.customer == ada
}
