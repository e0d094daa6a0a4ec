// The milk-chart command. Only this module reads files and prints.
import cli
import io
import system
import time
import ./account { Policy, Share, Spare }
import ./audit
import ./books { Books, Earnings, Ledger }
import ./chart { Chart }
import ./chart_file
import ./deliveries { Delivery }
import ./dues { Due }
import ./old_module { BadAnswer }
import ./period { Period }
import ./pricing { TooLarge }
import ./repair
import ./report
import ./terms { Term }

const usual_share: Share = 50

// Audits a milk price chart, compares each farmer's old and new payments, and settles paydays.
data Options { command: Command }
  where command.policy_without_dues()?.recover is none, "--recover needs --dues",
    command.policy_without_dues()?.spare is none, "--spare needs --dues"

type Command =
  // list the gaps and reversals, with their smallest repairs
  | audit(chart: cli.File)
  // print the repaired chart as CSV
  | repair(chart: cli.File)
  // print both payments for each farmer
  | pay(Files, PeriodOptions)
  // print each farmer's deliveries, and how they were priced
  | statements(Files, PeriodOptions, DuesOption, PolicyOptions)
  // print what to pay each farmer, less the dues that are recovered
  | payout(Files, PeriodOptions, dues: cli.File, PolicyOptions)
  // print the dues that are left for the next payday, as CSV
  | carry(Files, PeriodOptions, dues: cli.File, PolicyOptions)

// Options that would have no effect, since there are no dues to recover.
fn Command.policy_without_dues(self) -> PolicyOptions? {
  if self is :statements(_, _, option, policy) and option.dues is none { policy } else { none }
}

data Files {
  chart: cli.File,
  deliveries: cli.File,
  terms: cli.File?,  // a CSV file of incentives and deductions
}

data PeriodOptions {
  from: time.Date?,  // the period's first day, as YYYY-MM-DD
  to: time.Date?,    // the period's last day, as YYYY-MM-DD
} where not (from is some(first) and to is some(last) and last < first), "--from is after --to"

fn PeriodOptions.period(self) -> Period { Period { from: @from, to: @to } }

data DuesOption {
  dues: cli.File?,  // a CSV file of what farmers owe
}

data PolicyOptions {
  recover: Share?,  // the most to recover, as a percentage of what's earned (50 by default)
  spare: Spare?,    // recover nothing from the first RUPEES that a farmer earns
}

fn PolicyOptions.policy(self) -> Policy {
  Policy { share: @recover else usual_share, spare: @spare }
}

Options is cli.Cli { command as "COMMAND" }

Files is cli.Cli {
  chart as "CHART", deliveries as "DELIVERIES", terms as "--terms FILE"
}

PeriodOptions is cli.Cli { from as "--from DATE", to as "--to DATE" }
DuesOption is cli.Cli { dues as "--dues FILE" }
PolicyOptions is cli.Cli { recover as "--recover PERCENT", spare as "--spare RUPEES" }

data Outcome { output: Text, exit_code: u8 = 0 }
type BadInput { message: Text }

fn read_text(file: cli.File) -> Text {
  io.read_text(file.path()) catch e { fail BadInput { message: "{e.unquoted()}" } }
}

fn read_chart(file: cli.File) -> Chart {
  text = read_text(file)
  chart_file.read(text) catch e { fail BadInput { message: "{file}: {e}" } }
}

fn read_terms(named: cli.File?) -> List<Term> {
  file = named else return []
  text = read_text(file)
  terms.read(text) catch e { fail BadInput { message: "{file}: {e}" } }
}

// Every row is checked, whatever the period.
fn read_deliveries(file: cli.File) -> List<Delivery> {
  text = read_text(file)
  deliveries.read(text) catch e {
    if e is BadAnswer(answer) { fail answer }
    fail BadInput { message: "{file}: {e}" }
  }
}

fn read_books(files: Files, dates: PeriodOptions) -> Books {
  Books(
    read_chart(files.chart),
    read_terms(files.terms),
    read_deliveries(files.deliveries),
    dates.period(),
  )
}

fn read_ledger(file: cli.File, recovery: PolicyOptions) -> Ledger {
  text = read_text(file)
  given = dues.read(text) catch e { fail BadInput { message: "{file}: {e}" } }
  Ledger { dues: given, policy: recovery.policy() }
}

fn audit_outcome(prices: Chart) -> Outcome {
  // The audit passes a chart exactly when better milk never earns less in it.
  claim result.exit_code == if repair.never_falls(prices) { 0 } else { 1 }

  // That's also when a repair would change nothing.
  claim (result.exit_code == 0) == (repair.repaired(prices) == prices)

  found = audit.findings(prices)
  needs_repair = found.any(finding => finding.needs_repair())
  Outcome { output: audit.report(prices, found), exit_code: if needs_repair { 1 } else { 0 } }
}

fn repair_outcome(prices: Chart) -> Outcome {
  proved require chart_file.has_bands(prices)
  claim chart_file.read(result.output) == repair.repaired(prices) and result.exit_code == 0

  Outcome { output: chart_file.write(repair.repaired(prices)) }
}

// The output is the table and then the notices for just these books and dues, so nothing is paid
// from a repaired cell, or left out, without a word.
spec fn ends_with_notices(output: Str, table: Str, books: Books, given: [Due]) -> Bool {
  any Books.price_with_notices(priced, counted) returned (_, notices) {
    priced == books and counted == given and output == table + notices
  }
}

fn pay_outcome(take books: Books) -> Outcome {
  claim if succeeds {
    any report.summary(_) returned table { ends_with_notices(result.output, table, old books, []) }
  }

  (earnings, notices) = books.price_with_notices([])
  Outcome { output: report.summary(earnings.payroll) + notices }
}

fn statements_outcome(earnings: Earnings, take ledger: Ledger?) -> Outcome {
  settled = ledger.map(given => earnings.settle(given))
  _ = take ledger  // Free the dues before the pages are laid out.
  Outcome { output: report.statements(earnings.payroll, earnings.prices, earnings.terms, settled) }
}

fn payout_outcome(take books: Books, ledger: Ledger) -> Outcome {
  claim if succeeds {
    any report.payout(_, _, _) returned table {
      ends_with_notices(result.output, table, old books, ledger.dues)
    }
  }

  (earnings, notices) = books.price_with_notices(ledger.dues)
  settled = earnings.settle(ledger)
  Outcome { output: report.payout(earnings.payroll, settled, ledger.policy) + notices }
}

fn carry_outcome(earnings: Earnings, ledger: Ledger) -> Outcome {
  Outcome { output: dues.write(earnings.settle(ledger).carried) }
}

// The order of the arguments decides which error comes first. `statements` and `carry` price the
// milk before they read the dues, and `payout` after.
fn run(command: Command) -> Outcome {
  match command {
    :audit(chart) => audit_outcome(read_chart(chart))
    :repair(chart) => repair_outcome(read_chart(chart))
    :pay(files, dates) => pay_outcome(read_books(files, dates))
    :statements(files, dates, option, recovery) => statements_outcome(
      read_books(files, dates).price(),
      option.dues.map(dues_file => read_ledger(dues_file, recovery)),
    )
    :payout(files, dates, dues_file, recovery) =>
      payout_outcome(read_books(files, dates), read_ledger(dues_file, recovery))
    :carry(files, dates, dues_file, recovery) =>
      carry_outcome(read_books(files, dates).price(), read_ledger(dues_file, recovery))
  }
}

fn main() -> u8 {
  options = cli.read<Options>("milk-chart", reject_repeats: true) catch e { return cli.report(e) }
  outcome = run(options.command) catch e {
    return match e {
      BadInput(input) => io.report(2, "milk-chart: {system.unquoted_line(input.message)}")
      TooLarge(_) => io.report(2, "milk-chart: an amount is too large to count in paise")
      BadAnswer(answer) => io.report(3, "milk-chart: {answer}")
    }
  }

  io.write_stdout(outcome.output) catch e {
    return io.report(3, "milk-chart: the output is incomplete: {e}")
  }

  outcome.exit_code
}
