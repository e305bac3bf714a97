// The language that drives the simulator, with one step on each line. README.md describes it.
import ./entries { Amount, Buyer, CustomerId, Money }
import ./members { MemberCount, NodeId, SpareCount, max_machines, name_of }
import ./network { Conditions, Percent }
import ./node { Count, Settings }

// What a client can ask for.
pub type Request = order(Amount, Buyer) | erase(CustomerId) | retire(NodeId) | admit(NodeId)

pub type Step =
  | request(Request)
  | request_at(NodeId, Request)
  | request_at_leader(Request)
  | elect(NodeId)
  | snapshot(NodeId)
  | crash(NodeId)
  | crash_at_write(NodeId, write: Count)
  | interrupt(NodeId, writes: Count)
  | revive(NodeId)
  | destroy(NodeId)
  | isolate(List<NodeId>)
  | heal
  | network(Conditions)
  | hold(NodeId)
  | release
  | recover
  | wait(ticks: Count)
  | settle
  | report
  | dump(NodeId)

pub data Script { settings: Settings = Settings {}, seed: u64 = 1, steps: List<Step> = [] }

// No message quotes the line, which may hold a customer's details.
pub table Problem | message: Str {
  unknown_step    | "this isn't a step, or it has too many or too few words"
  late_setting    | "settings come before the first step"
  bad_members     | "expected a number of nodes from 1 to 99"
  bad_spares      | "expected a number of spares from 0 to 98"
  too_many        | "there can be at most 99 nodes and spares in all"
  bad_seed        | "expected a seed, which is a whole number of up to 64 bits"
  bad_count       | "expected a whole number of 1 or more"
  bad_percent     | "expected a percentage from 0 to 100"
  bad_node        | "expected one of the cluster's nodes, such as n1"
  bad_customer    | "expected a customer's number"
  bad_amount      | "expected an amount of 0 or more, such as 19.99"
}

pub data BadLine { number: Int, problem: Problem }

pub fn parse(text: Str) -> Script {
  var script = Script {}
  for index, line in text.lines() {
    words = line.words().list()
    if words.is_empty() or words[0].starts_with("#") { continue }
    script.add_line(words) catch problem { fail BadLine { number: index + 1, problem } }
  }

  script
}

fn Script.add_line(edit self, words: [Str]) {
  ["set", name, value] = words else {
    @steps.push(parse_step(words, @settings.machines()))
    return
  }

  if not @steps.is_empty() { fail Problem.late_setting }
  match name {
    "nodes" => @settings.members = parse_members(value) else fail Problem.bad_members
    "spares" => @settings.spares = parse_spares(value) else fail Problem.bad_spares
    "batch" => @settings.batch = parse_count(value)
    "snapshot-every" => @settings.snapshot_every = parse_count(value)
    "seed" => @seed = value.to_u64() else fail Problem.bad_seed
    else => fail Problem.unknown_step
  }

  if @settings.machines() > max_machines { fail Problem.too_many }
}

fn parse_step(words: [Str], machines: Size) -> Step {
  match words {
    ["order" | "erase" | "retire" | "admit", ..] => :request(parse_request(words, machines))
    ["at", "leader", ..] => :request_at_leader(parse_request(words[2..], machines))
    ["at", node, ..] => :request_at(parse_node(node, machines), parse_request(words[2..], machines))
    ["elect", node] => :elect(parse_node(node, machines))
    ["snapshot", node] => :snapshot(parse_node(node, machines))
    ["crash", node] => :crash(parse_node(node, machines))
    ["crash", node, "at", "write", write] =>
      :crash_at_write(parse_node(node, machines), parse_count(write))
    ["interrupt", node, writes] => :interrupt(parse_node(node, machines), parse_count(writes))
    ["revive", node] => :revive(parse_node(node, machines))
    ["destroy", node] => :destroy(parse_node(node, machines))
    ["isolate", _, ..] => :isolate(words[1..].map(node => parse_node(node, machines)))
    ["heal"] => :heal
    ["network", "loss", loss, "repeats", repeats, "delay", delay] => :network(Conditions {
      loss: parse_percent(loss),
      repeats: parse_percent(repeats),
      delay: parse_count(delay),
    })
    ["hold", node] => :hold(parse_node(node, machines))
    ["release"] => :release
    ["recover"] => :recover
    ["wait", ticks] => :wait(parse_count(ticks))
    ["settle"] => :settle
    ["report"] => :report
    ["dump", node] => :dump(parse_node(node, machines))
    else => fail Problem.unknown_step
  }
}

fn parse_request(words: [Str], machines: Size) -> Request {
  match words {
    ["order", customer, amount, _, ..] => {
      buyer = Buyer { customer: parse_customer(customer), details: words[3..].join(" ") }
      :order(parse_amount(amount) else fail Problem.bad_amount, buyer)
    }
    ["erase", customer] => :erase(parse_customer(customer))
    ["admit", node] => :admit(parse_node(node, machines))
    ["retire", node] => :retire(parse_node(node, machines))
    else => fail Problem.unknown_step
  }
}

fn parse_whole(word: Str) -> Int? { Int.of(try word.to_u64()) }

fn parse_members(word: Str) -> MemberCount? { MemberCount.of(try parse_whole(word)) }

fn parse_spares(word: Str) -> SpareCount? { SpareCount.of(try parse_whole(word)) }

fn parse_amount(word: Str) -> Amount? { Amount.of(try Money.read(word)) }

fn parse_customer(word: Str) -> CustomerId {
  CustomerId(parse_whole(word) else fail Problem.bad_customer)
}

fn parse_count(word: Str) -> Count {
  Count.of(parse_whole(word) else fail Problem.bad_count) else fail Problem.bad_count
}

fn parse_percent(word: Str) -> Percent {
  Percent.of(parse_whole(word) else fail Problem.bad_percent) else fail Problem.bad_percent
}

fn parse_node(word: Str, machines: Size) -> NodeId {
  for node in 0..machines {
    if name_of(node) == word { return node }
  }

  fail Problem.bad_node
}
