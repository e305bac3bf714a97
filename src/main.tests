// These tests run the real main on a simulated machine.
import server/scenarios { CommandResult, run_command, write_file }
import ./runs { reports_in }

const examples = embed "../examples/"
const readme: [u8] = embed "../README.md"

fn with_tool(scene: fn()) { scenarios.run(main, autostart: false, scene) }

test "in each example, the erasure has to wait, and then leaves nothing behind" with scenarios {
  (_, contents) = examples[each(0..examples.size)]
  with_tool(() => {
    write_file("script", contents)
    result = run_command("run script --seed {each(1, 2, 3)}")
    expect result.exit_code == 0 and result.stderr == ""
    [first, last] = reports_in(result.stdout) else panic("2 reports")
    expect first.contains("Customer 1: erasure not complete, waiting for n")
    expect last.contains("Customer 1: erasure complete\n  n1  cleared  nothing\n")
    expect last.count("nothing") == last.count("cleared")
    expect not last.contains("unaware") and not last.contains("rewriting")
  })
}

fn between(text: Str, start: Str, end: Str) -> Str {
  rest = text.cut_text(start).1 else panic("the text has the start")
  rest.cut_text(end).0
}

test "the README's script prints what the README shows" with scenarios {
  page = readme.utf8_lossy()
  with_tool(() => {
    expect run_command("run", input: between(page, "run <<END\n", "END\n"))
      == CommandResult { stdout: "{between(page, "```text\n", "```")}\n" }
  })
}

test "a script can come from standard input" with scenarios {
  with_tool(() => {
    expect run_command("run", input: "elect n2\n")
      == CommandResult { stdout: "    2  n2 leads term 1\n" }
    expect run_command("run", input: "") == CommandResult {}
  })
}

test "a bad script runs no step, and exits with 2" with scenarios {
  with_tool(() => {
    expect run_command("run", input: "elect n1\ncrash n9\n") == CommandResult {
      exit_code: 2,
      stderr: "erasure: line 2: expected one of the cluster's nodes, such as n1\n",
    }

    expect run_command("run", input: "elect n1\norder 1 5 Ada\n\nset batch 2\nreport\n")
      == CommandResult {
        exit_code: 2,
        stderr: "erasure: line 4: settings come before the first step\n",
      }

    expect run_command("run x")
      == CommandResult { exit_code: 2, stderr: "erasure: \"x\": no such file or folder\n" }

    write_file("binary", [u8(255)])
    expect run_command("run binary")
      == CommandResult { exit_code: 2, stderr: "erasure: the script isn't UTF-8\n" }
  })
}

test "a generated script runs, and gives the same output each time" with scenarios {
  with_tool(() => {
    text = run_command("generate --seed 7 --nodes 3 --steps 60").stdout
    result = run_command("run", input: text)
    expect result.exit_code == 0 and result.stdout.count("Report at tick") == 2
    expect run_command("run", input: text) == result
    expect run_command("run --seed 8", input: text).stdout != result.stdout
    expect run_command("generate --nodes 0").exit_code == 2
  })
}

test "stress sums up its runs" with scenarios {
  with_tool(() => {
    result = run_command("stress --seed 18446744073709551615 --runs 2 --steps 30")
    expect result.exit_code == 0 and result.stdout.starts_with("No rule was broken in 2 runs.\n")
  })
}
