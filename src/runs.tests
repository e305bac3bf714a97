// Helpers that run scripts, and read what they print.
import ./cluster { Cluster }
import ./generator
import ./members { MemberCount, NodeId }
import ./runner
import ./script { Script }
import ./stress

// The lines may be separated by semicolons.
pub fn script_of(lines: Str) -> Script { script.parse(lines.replace(";", "\n")) }

pub fn made_up_script(seed: u64, members: MemberCount, moves: Size) -> Script {
  script.parse(generator.generate(seed, members, moves))
}

// Runs a script, and expects it to break no rule.
pub fn run_soundly(plan: Script) -> Cluster {
  outcome = runner.run(plan)
  expect outcome.violation is none
  outcome.cluster
}

pub fn cluster_after(lines: Str) -> Cluster { run_soundly(script_of(lines)) }

pub fn output_of(lines: Str) -> Text { cluster_after(lines).story }

// Whether the cluster settles, or reaches this many ticks, with every erasure complete.
pub fn finishes_within(edit cluster: Cluster, ticks: Int) -> Bool {
  for _ in 0..ticks {
    cluster.tick()
    if cluster.is_settled() { break }
  }

  stress.check_finished(cluster) catch _ { return false }
  true
}

// What follows each report's heading, as far as the next one's.
pub fn reports_in(output: Str) -> List<Text> {
  output.split_text("Report at tick").list()[1..].map(report => {
    "{report.cut('\n').1 else panic("a heading is a whole line")}"
  })
}

pub fn last_report(output: Str) -> Text { reports_in(output).last() else panic("it has a report") }

pub fn members_of(cluster: Cluster) -> List<NodeId> {
  cluster.machines
    .map(machine => machine.node.id())
    .filter(id => cluster.history.standings[id].is_member())
}

pub type Ticks = Int where 1 <= it <= 8

// Of five nodes, only n4 and n5 ever go down, so there's always a majority.
pub data Period { is_n4_up: Bool, is_n5_up: Bool, erases: Bool, elects: Bool, ticks: Ticks }

pub type Periods = List<Period> where it.size <= 8

// A settled cluster, whose members came and went while its erasures were under way.
pub fn settled_after(periods: Periods) -> Cluster {
  var lines = "set nodes 5; elect n1; order 0 1 Ada; erase 0"
  for at, period in periods {
    lines.add("; {if period.is_n4_up { "revive" } else { "crash" }} n4")
    lines.add("; {if period.is_n5_up { "revive" } else { "crash" }} n5")
    if period.elects { lines.add("; elect n{1 + at % 3}") }
    if period.erases { lines.add("; order {at + 1} 1 Bo; erase {at + 1}") }
    lines.add("; wait {period.ticks}")
  }

  cluster = cluster_after("{lines}; settle")
  expect not cluster.story.contains("hasn't settled")
  cluster
}

// The orders that a dump shows in the node's newest snapshot and its log.
pub fn orders_in_books(output: Str, node: Str) -> List<Text> {
  files = output.split_text("\n{node}'s ").list()
  newest = files.last_where(file => file.starts_with("snapshot")) else ""
  log = files[files.size - 1]
  "{newest}\n{log}".lines().filter_map(line => line.cut_text("  order ").1.map(rest => "{rest}"))
}
