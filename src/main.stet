// Runs the lab that the options describe, and prints a report.
import cli
import ./lab { Lab, Plan }
import ./report
import ./tally { Tally }

fn main() -> u8 {
  plan = cli.read<Plan>("clocks") catch e { return cli.report(e) }
  var lab = Lab.new(plan), tally = Tally {}
  while not lab.is_done() {
    entries = lab.step()
    if plan.trace {
      for entry in entries { Console.print(report.trace_line(entry)) }
    }

    tally.add_round(lab, entries)
  }

  Console.print(report.summary(lab, tally).trim_end())
  0
}
