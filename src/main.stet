// The milk-chart command. Only this module reads files and prints.
import cli
import io
import system
import ./audit
import ./chart { Chart }
import ./chart_file
import ./repair

// Audits a milk price chart.
data Options { command: Command }

type Command =
  | audit(chart: cli.File)   // list the gaps and reversals, with their smallest repairs
  | repair(chart: cli.File)  // print the repaired chart as CSV

Options is cli.Cli { command as "COMMAND" }

data Outcome { output: Text, exit_code: u8 = 0 }
type BadInput { message: Text }

fn read_text(file: cli.File) -> Text {
  io.read_text(file.path()) catch e { fail BadInput { message: "{e.unquoted()}" } }
}

fn read_chart(file: cli.File) -> Chart {
  text = read_text(file)
  chart_file.read(text) catch e { fail BadInput { message: "{file}: {e}" } }
}

fn run(command: Command) -> Outcome {
  match command {
    :audit(chart) => {
      prices = read_chart(chart)
      found = audit.findings(prices)
      needs_repair = found.any(finding => finding.needs_repair())
      Outcome { output: audit.report(prices, found), exit_code: if needs_repair { 1 } else { 0 } }
    }
    :repair(chart) => Outcome { output: chart_file.write(repair.repaired(read_chart(chart))) }
  }
}

fn main() -> u8 {
  options = cli.read<Options>("milk-chart") catch e { return cli.report(e) }
  outcome = run(options.command) catch e {
    return io.report(2, "milk-chart: {system.unquoted_line(e.message)}")
  }

  io.write_stdout(outcome.output) catch e {
    return io.report(3, "milk-chart: the output is incomplete: {e}")
  }

  outcome.exit_code
}
