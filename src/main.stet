// The milk-chart command. Only this module reads files and prints.
import cli
import io
import system
import ./audit
import ./chart { Chart }
import ./chart_file
import ./deliveries { Delivery }
import ./old_module { BadAnswer }
import ./payroll { Payroll }
import ./pricing { TooLarge }
import ./repair
import ./report
import ./terms { Term }

// Audits a milk price chart, and compares each farmer's old and new payments.
data Options { command: Command }

type Command =
  | audit(chart: cli.File)   // list the gaps and reversals, with their smallest repairs
  | repair(chart: cli.File)  // print the repaired chart as CSV
  | pay(Files)               // print both payments for each farmer
  | statements(Files)        // print each farmer's deliveries, and how they were priced

data Files {
  chart: cli.File,
  deliveries: cli.File,
  terms: cli.File?,  // a CSV file of incentives and deductions
}

Options is cli.Cli { command as "COMMAND" }

Files is cli.Cli {
  chart as "CHART", deliveries as "DELIVERIES", terms as "--terms FILE"
}

data Outcome { output: Text, exit_code: u8 = 0 }
type BadInput { message: Text }

fn read_text(file: cli.File) -> Text {
  io.read_text(file.path()) catch e { fail BadInput { message: "{e.unquoted()}" } }
}

fn read_chart(file: cli.File) -> Chart {
  text = read_text(file)
  chart_file.read(text) catch e { fail BadInput { message: "{file}: {e}" } }
}

fn read_terms(named: cli.File?) -> List<Term> {
  file = named else return []
  text = read_text(file)
  terms.read(text) catch e { fail BadInput { message: "{file}: {e}" } }
}

fn read_deliveries(file: cli.File) -> List<Delivery> {
  text = read_text(file)
  deliveries.read(text) catch e {
    if e is BadAnswer(answer) { fail answer }
    fail BadInput { message: "{file}: {e}" }
  }
}

data Settlement { prices: Chart, terms: List<Term>, payroll: Payroll }

fn settle(files: Files) -> Settlement {
  prices = read_chart(files.chart)
  center_terms = read_terms(files.terms)
  lines = payroll.price_lines(prices, center_terms, read_deliveries(files.deliveries))
  Settlement { prices, terms: center_terms, payroll: payroll.gather(lines) }
}

fn audit_outcome(prices: Chart) -> Outcome {
  // The audit passes a chart exactly when better milk never earns less in it.
  claim result.exit_code == if repair.never_falls(prices) { 0 } else { 1 }

  // That's also when a repair would change nothing.
  claim (result.exit_code == 0) == (repair.repaired(prices) == prices)

  found = audit.findings(prices)
  needs_repair = found.any(finding => finding.needs_repair())
  Outcome { output: audit.report(prices, found), exit_code: if needs_repair { 1 } else { 0 } }
}

fn repair_outcome(prices: Chart) -> Outcome {
  proved require chart_file.has_bands(prices)
  claim chart_file.read(result.output) == repair.repaired(prices) and result.exit_code == 0

  Outcome { output: chart_file.write(repair.repaired(prices)) }
}

fn run(command: Command) -> Outcome {
  match command {
    :audit(chart) => audit_outcome(read_chart(chart))
    :repair(chart) => repair_outcome(read_chart(chart))
    :pay(files) => Outcome { output: report.summary(settle(files).payroll) }
    :statements(files) => {
      settled = settle(files)
      Outcome { output: report.statements(settled.payroll, settled.prices, settled.terms) }
    }
  }
}

fn main() -> u8 {
  options = cli.read<Options>("milk-chart", reject_repeats: true) catch e { return cli.report(e) }
  outcome = run(options.command) catch e {
    return match e {
      BadInput(input) => io.report(2, "milk-chart: {system.unquoted_line(input.message)}")
      TooLarge(_) => io.report(2, "milk-chart: an amount is too large to count in paise")
      BadAnswer(answer) => io.report(3, "milk-chart: {answer}")
    }
  }

  io.write_stdout(outcome.output) catch e {
    return io.report(3, "milk-chart: the output is incomplete: {e}")
  }

  outcome.exit_code
}
