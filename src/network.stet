// A simulated network, which loses, repeats, delays and reorders messages as its seed decides.
import random
import ./members { NodeId }
import ./messages { Message }
import ./node { Count }

pub type Percent = Int where 0 <= it <= 100

// A message takes from 1 to `delay` ticks.
pub data Conditions { loss: Percent = 0, repeats: Percent = 0, delay: Count = 1 }

type Packet { message: Message, ticks_left: Int }

pub type Network {
  rng: random.Rng,
  pub conditions: Conditions = Conditions {},
  pub isolated: List<NodeId> = [],  // These can reach each other, and none of the rest.
  in_flight: List<Packet> = [],
  held: List<Message> = [],
}

pub spec fn Network.carries(self, message: Message) -> Bool {
  @held.has(message) or any packet in @in_flight { packet.message == message }
}

// The network makes up no message, and changes none.
pub spec fn Network.carries_only_from(self, before: Network) -> Bool {
  every message: Message {
    if @carries(message) { before.carries(message) }
  }
}

pub fn Network.new(seed: u64) -> Network { Network { rng: random.new(seed) } }

pub fn Network.connects(self, from: NodeId, to: NodeId) -> Bool {
  @isolated.has(from) == @isolated.has(to)
}

// Each copy of each message that's held or on its way.
pub fn Network.messages(self) -> List<Message> {
  // A message that was left out would be hidden from the reports.
  claim every message: Message { result.has(message) == @carries(message) }

  @held + @in_flight.map(packet => packet.message)
}

pub fn Network.send(edit self, message: Message) {
  claim every other: Message {
    if @carries(other) { (old self).carries(other) or other == message }
  }

  if @rng.below(100) < @conditions.loss { return }
  @launch(message)
  if @rng.below(100) < @conditions.repeats { @launch(message) }
}

fn Network.launch(edit self, take message: Message) {
  @in_flight.push(Packet { message, ticks_left: 1 + @rng.below(@conditions.delay) })
}

// Lets one tick pass, and returns the messages that arrive. Those that meet a partition are lost.
pub fn Network.tick(edit self) -> List<Message> {
  claim @carries_only_from(old self)
  claim every message in result { (old self).carries(message) }

  for edit packet in @in_flight { packet.ticks_left -= 1 }
  due = @take_packets(packet => packet.ticks_left == 0)
  due.filter(message => @connects(message.from, message.to))
}

// Keeps back the messages that are now on their way to this node, and returns how many.
pub fn Network.hold(edit self, to: NodeId) -> Size {
  claim @carries_only_from(old self)

  caught = @take_packets(packet => packet.message.to == to)
  @held.extend(caught)
  caught.size
}

// Sends on all the messages that were held, and returns how many.
pub fn Network.release(edit self) -> Size {
  claim @carries_only_from(old self)

  released = replace(edit @held, [])
  for message in released { @launch(message) }
  released.size
}

fn Network.take_packets(edit self, is_wanted: fn(Packet) -> Bool) -> List<Message> {
  claim @carries_only_from(old self)
  claim every message in result { (old self).carries(message) }

  var taken = List<Message>()
  for packet in replace(edit @in_flight, []) {
    if is_wanted(packet) { taken.push(packet.message) } else { @in_flight.push(packet) }
  }

  taken
}
