// Makes up a script of orders, erasures, changes and faults. It's text, so that a run which breaks
// a rule can be saved, read, cut down and run again.
import random
import ./members { MemberCount, max_machines, name_of }

const first_names: List<Text> = ["Ada", "Bo", "Cleo", "Dev", "Edie", "Femi", "Gus", "Hana"]
const last_names: List<Text> = ["Quill", "Marsh", "Okafor", "Lind", "Reyes", "Tanaka", "Voss"]
const streets: List<Text> = ["Elm Row", "Mill Lane", "Kiln Street", "Ferry Road", "Tanner's Yard"]

// Only the newest few customers are active, so that their orders and erasures overlap.
const active_customers = 4

// A node is admitted or retired only once. So a script tries the same few, until one works.
const most_spares = 3
const most_leavers = 2

// A longer script spreads its changes out, or they would all be over near its start.
const usual_moves = 300

table Move  | weight: F64 {
  order     | 30.0
  erase     | 6.0
  stray     | 5.0
  wait      | 30.0
  crash     | 2.0
  cut_power | 3.5
  interrupt | 7.0
  revive    | 4.0
  isolate   | 2.0
  heal      | 3.0
  elect     | 2.0
  snapshot  | 2.0
  hold      | 3.0
  release   | 2.0
  network   | 2.0
  straggle  | 2.0
  overtake  | 1.5
  change    | 3.0
  strand    | 1.5
  destroy   | 1.0
}

type Generator {
  rng: random.Rng,
  members: MemberCount,
  weights: List<F64>,
  nodes: List<Text>,  // those that may be members by now
  spares: List<Text>,
  leavers: List<Text>,  // the nodes that it tries to retire
  oldest_customer: Int = 1,
  maybe_down: List<Text> = [],
  planned: List<Text> = [],  // lines that come before any other move
}

fn Generator.new(seed: u64, members: MemberCount, moves: Size) -> Generator {
  var rng = random.new(seed)
  nodes = List.filled_by(members, name_of)
  spares = List.filled_by(min(most_spares, max_machines - members), at => name_of(members + at))
  leavers = rng.sample(nodes + spares, most_leavers)
  pace = F64(usual_moves) / F64(max(moves, usual_moves))
  weights = Move.all.map(move => move.weight * if move is :change | :strand { pace } else { 1.0 })
  Generator { rng, members, weights, nodes, spares, leavers }
}

// The script ends every fault after its last move, so all of its erasures should complete.
pub fn generate(seed: u64, members: MemberCount, moves: Size) -> Text {
  var generator = Generator.new(seed, members, moves)
  var text = """
    set nodes {members}
    set spares {generator.spares.size}
    set seed {seed}
    set batch {generator.rng.between(1, 4)}
    set snapshot-every {generator.rng.between(2, 16)}
    settle

    """
  for _ in 0..moves { text.add("{generator.next_line()}\n") }
  text + "report\nrecover\nsettle\nreport\n"
}

fn Generator.next_line(edit self) -> Text {
  if not @planned.is_empty() { return @planned.remove(0) }
  choice = @rng.weighted(@weights) else panic("the weights are positive")
  match Move.all[choice] {
    :order => "at leader {@order()}"
    :erase => "at leader {@erasure()}"
    :stray => "at {@node()} {if @rng.chance(0.8) { @order() } else { @erasure() }}"
    :wait => "wait {if @rng.chance(0.1) { @rng.between(20, 60) } else { @rng.between(1, 4) }}"
    :crash => @fault(node => "crash {node}")
    :cut_power => @cut_power()
    :interrupt => {
      writes = @rng.between(1, 6)
      @fault(node => "interrupt {node} {writes}")
    }
    :revive => "revive {@maybe_down.pop() else @node()}"
    :isolate => {
      size = @rng.between(1, max(1, @nodes.size / 2))
      "isolate {@rng.sample(@nodes, size).join(" ")}"
    }
    :heal => "heal"
    :elect => "elect {@node()}"
    :snapshot => "snapshot {@node()}"
    :hold => "hold {@node()}"
    :release => "release"
    :network => "network loss {@rng.below(30)} repeats {@rng.below(30)} delay {@rng.between(1, 8)}"
    :straggle => @straggle()
    :overtake => @overtake()
    :change => @change_at_leader()
    :strand => @strand()
    :destroy => "destroy {if @rng.chance(0.5) { pick_from(edit @rng, @leavers) } else { @node() }}"
  }
}

fn Generator.change(edit self) -> Text {
  if @spares.is_empty() or @rng.chance(0.5) { return "retire {pick_from(edit @rng, @leavers)}" }
  spare = pick_from(edit @rng, @spares)
  @nodes.push_unique(spare)
  "admit {spare}"
}

// A change that waits would wait a long time without a majority, so the faults end first.
fn Generator.change_at_leader(edit self) -> Text {
  if @rng.chance(0.8) { return "at leader {@change()}" }
  @maybe_down.clear()
  @planned.push(@change())
  "recover"
}

// A leader is cut off with a change, which may reach one other node. Its successor is asked for
// another, both before and after it can take one, and then the first leader tries to come back.
fn Generator.strand(edit self) -> Text {
  leader = @node()
  @maybe_down.clear()
  @planned += ["wait 4", "elect {leader}", "wait 4"]
  @planned.push(if @rng.chance(0.5) { "isolate {leader}" } else { "isolate {leader} {@node()}" })
  @planned += ["at {leader} {@change()}", "wait {@rng.between(1, 4)}", "elect {@node()}"]
  for _ in 0..2 {
    @planned += ["at leader {@change()}", "wait {@rng.between(1, 6)}"]
  }

  @planned += ["heal", "elect {leader}"]
  "recover"
}

// Single moves seldom erase a customer in the middle of a transfer. So this has a node fall behind
// a snapshot and start to download it, and then erases one of the customers whose orders it missed.
fn Generator.straggle(edit self) -> Text {
  node = @node()
  for _ in 0..6 { @planned.push("at leader {@order()}") }
  @planned.push("wait 15")
  @planned += @nodes.map(each => "snapshot {each}")
  @planned += ["heal", "wait {@rng.between(2, 12)}", "hold {node}", "isolate {node}"]
  @planned += ["at leader {@erasure()}", "wait 15", "heal", "wait {@rng.between(1, 4)}", "release"]
  "isolate {node}"
}

// A leader refuses an erased customer's orders, so only a late message can bring a node details
// that it has to screen. This holds one back until a snapshot's chunk has announced the erasure.
fn Generator.overtake(edit self) -> Text {
  node = @node()
  customer = @oldest_customer + active_customers - 1  // The newest is never erased yet.
  @maybe_down.clear()
  @planned.push("wait 20")  // A `settle` would wait for rewrites, which grow with the script.
  @planned += ["crash {node}", "at leader {@order_by(customer)}", "wait 1", "hold {node}"]
  @planned += ["at leader {@erasure_of(customer)}", "wait 15"]
  @planned += @nodes.map(each => "snapshot {each}")
  @planned += ["revive {node}", "wait 1", "release", "wait 1"]
  "recover"  // It only works on a node that has kept up.
}

// The crash comes at some later write, and a `revive` that came first would leave the node down. So
// this gives the node enough to write, and then brings it back.
fn Generator.cut_power(edit self) -> Text {
  node = @node()
  @maybe_down.push_unique(node)  // The write may still come too late, if there's no leader.
  write = @rng.between(1, 4)
  for _ in 0..write { @planned.push("at leader {@order()}") }
  @planned += ["wait {@rng.between(8, 16)}", "revive {node}"]
  "crash {node} at write {write}"
}

// Little happens without a majority, so this revives a node instead if half of them may be down.
fn Generator.fault(edit self, line: fn(Text) -> Text) -> Text {
  if 2 * @maybe_down.size >= @members { return "revive {@maybe_down.remove(0)}" }
  node = @node()
  @maybe_down.push_unique(node)
  line(node)
}

fn Generator.node(edit self) -> Text { pick_from(edit @rng, @nodes) }

fn pick_from(edit rng: random.Rng, nodes: [Text]) -> Text { nodes[rng.below(nodes.size)] }

fn Generator.customer(edit self) -> Int { @oldest_customer + @rng.below(active_customers) }

fn Generator.order(edit self) -> Text { @order_by(@customer()) }

fn Generator.order_by(edit self, customer: Int) -> Text {
  amount = "{@rng.below(200)}.{@rng.below(100).zero_pad(2)}"
  name = "{pick(first_names, customer)} {pick(last_names, customer)}"
  "order {customer} {amount} {name}, {customer} {pick(streets, customer)}"
}

fn Generator.erasure(edit self) -> Text { @erasure_of(@customer()) }

fn Generator.erasure_of(edit self, customer: Int) -> Text {
  @oldest_customer += 1
  "erase {customer}"
}

fn pick(words: [Text], customer: Int) -> Text { words[(customer - 1) % words.size] }
