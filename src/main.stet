// Runs the lab that the options or a script describe, and prints a report.
import cli
import io
import system
import ./command { BadLine }
import ./lab { Lab, Plan }
import ./report
import ./script { Script }
import ./tally { Tally }

fn main() -> u8 {
  // This looks at the words, since a Plan can't tell an option's default value from its absence.
  args = Env.args()
  if args.any(arg => arg == "--script") and args.any(arg => arg != "--script") {
    return cli.report(cli.invalid("clocks", "--script can't be used with another option"))
  }

  plan = cli.read<Plan>("clocks") catch e { return cli.report(e) }
  if plan.script { return run_script() }
  var lab = Lab.new(plan), tally = Tally {}
  while not lab.is_done() {
    entries = lab.step()
    if plan.trace {
      for entry in entries { Console.print(report.trace_line(entry)) }
    }

    tally.add_round(lab, entries)
  }

  Console.print(report.summary(lab, tally).trim_end())
  0
}

fn run_script() -> u8 {
  var script = Script.new(), line_number = 0
  io.each_stdin_line(line => {
    line_number += 1
    for text in script.run(line) { Console.print(text) }
  }) catch e {
    return match e {
      BadLine(bad) => io.report(2, "line {line_number}: {system.unquoted_line(bad.reason)}")
      io.Error(error) => io.report(2, "clocks: {error}")
    }
  }

  for text in script.ending() { Console.print(text) }
  0
}
