// The command that drives the simulator. Only this module reads or prints.
import cli
import io
import system
import ./completion
import ./generator
import ./members { MemberCount }
import ./node
import ./runner
import ./script
import ./store
import ./stress

// A completion is made only by a leader, for the members at its place in the log, and takes effect
// only as an entry.
claim never uses completion.Completion.of except [node.Node.completion_of]
claim never uses store.Store.apply_completion except [node.Node.apply]

// Simulates erasing customers from a replicated log.
type Command =
  | run(Run)            // carry out a script
  | generate(Generate)  // print a made-up script of orders, erasures, changes and faults
  | stress(Stress)      // run many made-up scripts, and check every rule

data Run {
  file: cli.File?,  // the script, or standard input if there's none
  seed: u64?,       // use this seed in place of the script's
}

data Generate { seed: u64 = 1, nodes: MemberCount = 5, steps: Size = 300 }

data Stress {
  seed: u64 = 1,  // the first run's seed. Each run takes the next
  runs: Size = 100,
  nodes: MemberCount = 5,
  steps: Size = 300,
}

Command is cli.Cli
Stress is cli.Cli
Generate is cli.Cli
Run is cli.Cli { file as "FILE" }

type Failure = rule_broken(Text) | bad_input(Text) | output_lost(Text)

fn run_script(options: Run) {
  bytes = io.reader_or_stdin(options.file?.path()).read_all() catch e {
    fail Failure.bad_input("{e}")
  }

  text = bytes.utf8() else fail Failure.bad_input("the script isn't UTF-8")
  var plan = script.parse(text) catch bad {
    fail Failure.bad_input("line {bad.number}: {bad.problem.message}")
  }

  if options.seed is some(seed) { plan.seed = seed }
  outcome = runner.run(plan)
  print(outcome.cluster.story)
  if outcome.violation is some(violation) { fail Failure.rule_broken(violation.describe()) }
}

fn run_stress(options: Stress) {
  var summary = stress.Summary {}
  for run in 0..options.runs {
    seed = options.seed +% u64(run)  // The seed after the largest is 0.
    summary.add_run(seed, options.nodes, options.steps) catch violation {
      replay = "generate --seed {seed} --nodes {options.nodes} --steps {options.steps}"
      fail Failure.rule_broken("{violation.describe()}. For the script, run `erasure {replay}`")
    }
  }

  print(summary.describe())
}

fn print(text: Str) {
  io.with_stdout(add => add(text)) catch e { fail Failure.output_lost("output was lost: {e}") }
}

fn report_error(exit_code: u8, message: Str) -> u8 {
  io.report(exit_code, "erasure: {system.unquoted_line(message)}")
}

fn perform(command: Command) {
  match command {
    :run(options) => run_script(options)
    :generate(options) => print(generator.generate(options.seed, options.nodes, options.steps))
    :stress(options) => run_stress(options)
  }
}

fn main() -> u8 {
  command = cli.read<Command>("erasure") catch e { return cli.report(e) }
  perform(command) catch failure {
    return match failure {
      :rule_broken(message) => report_error(1, message)
      :bad_input(message) => report_error(2, message)
      :output_lost(message) => report_error(3, message)
    }
  }

  0
}
