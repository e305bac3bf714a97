// Helpers that run scripts, and read what they print.
import ./cluster { Cluster }
import ./generator
import ./members { MemberCount }
import ./runner
import ./script { Script }
import ./stress

// The lines may be separated by semicolons.
pub fn script_of(lines: Str) -> Script { script.parse(lines.replace(";", "\n")) }

pub fn made_up_script(seed: u64, members: MemberCount, moves: Size) -> Script {
  script.parse(generator.generate(seed, members, moves))
}

// Runs a script, and expects it to break no rule.
pub fn run_soundly(plan: Script) -> Cluster {
  outcome = runner.run(plan)
  expect outcome.violation is none
  outcome.cluster
}

pub fn cluster_after(lines: Str) -> Cluster { run_soundly(script_of(lines)) }

pub fn output_of(lines: Str) -> Text { cluster_after(lines).journal }

// Whether the cluster settles, or reaches this many ticks, with every erasure complete.
pub fn finishes_within(edit cluster: Cluster, ticks: Int) -> Bool {
  for _ in 0..ticks {
    cluster.tick()
    if cluster.is_settled() { break }
  }

  stress.check_finished(cluster) catch _ { return false }
  true
}

// What follows each report's heading, as far as the next one's.
pub fn reports_in(output: Str) -> List<Text> {
  output.split_text("Report at tick").list()[1..].map(report => {
    "{report.cut('\n').1 else panic("a heading is a whole line")}"
  })
}

pub fn last_report(output: Str) -> Text { reports_in(output).last() else panic("it has a report") }
