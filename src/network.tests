fn vote(from: NodeId, to: NodeId, term: Int = 1) -> Message {
  Message { from, to, term, body: :vote }
}

test "a partition passes messages only within each side" {
  var network = Network.new(1)
  network.isolated = [0, 1]
  for message in [vote(0, 1), vote(1, 2), vote(2, 0), vote(2, 3)] { network.send(message) }
  expect network.tick() == [vote(0, 1), vote(2, 3)]
}

test "a held message arrives only after its release" {
  var network = Network.new(1)
  for message in [vote(0, 1), vote(0, 2)] { network.send(message) }
  expect network.hold(2) == 1
  expect network.tick() == [vote(0, 1)] and network.tick().is_empty()
  expect network.release() == 1
  expect network.tick() == [vote(0, 2)]
}

test "a bad network loses, repeats and reorders messages" {
  var network = Network.new(1)
  network.conditions = Conditions { loss: 20, repeats: 20, delay: 3 }
  for term in 0..100 { network.send(vote(0, 1, term)) }
  terms = (network.tick() + network.tick() + network.tick()).map(message => message.term)
  distinct = Set.of(terms).size
  expect 60 < distinct < 95 and terms.size > distinct and not terms.is_sorted()
  expect network.tick().is_empty()
}
