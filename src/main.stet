// The milk-chart command. Only this module reads files and prints.
import cli
import io
import system
import time
import ./account { Policy, Share, Spare }
import ./audit
import ./chart { Chart }
import ./chart_file
import ./deliveries { Delivery }
import ./dues { Due }
import ./old_module { BadAnswer }
import ./payday
import ./payroll { Payroll }
import ./period { Period }
import ./pricing { TooLarge }
import ./repair
import ./repair_cost { RepairCost }
import ./report
import ./terms { Term, have_own_names }
import ./units { Rupees }

const usual_share: Share = 50

// Audits a milk price chart, compares each farmer's old and new payments, and settles paydays.
data Options { command: Command }
  where command.policy_without_dues()?.recover is none, "--recover needs --dues",
    command.policy_without_dues()?.spare is none, "--spare needs --dues"

type Command =
  // list the gaps and reversals, with their smallest repairs
  | audit(chart: cli.File)
  // print the repaired chart as CSV
  | repair(chart: cli.File)
  // print both payments for each farmer
  | pay(Files, PeriodOptions)
  // print each farmer's deliveries, and how they were priced
  | statements(Files, PeriodOptions, DuesOption, PolicyOptions)
  // print what to pay each farmer, less the dues that are recovered
  | payout(Files, PeriodOptions, dues: cli.File, PolicyOptions)
  // print the dues that are left for the next payday, as CSV
  | carry(Files, PeriodOptions, dues: cli.File, PolicyOptions)

// Options that would have no effect, since there are no dues to recover.
fn Command.policy_without_dues(self) -> PolicyOptions? {
  if self is :statements(_, _, option, policy) and option.dues is none { policy } else { none }
}

data Files {
  chart: cli.File,
  deliveries: cli.File,
  terms: cli.File?,  // a CSV file of incentives and deductions
}

data PeriodOptions {
  from: time.Date?,  // the period's first day, as YYYY-MM-DD
  to: time.Date?,    // the period's last day, as YYYY-MM-DD
} where not (from is some(first) and to is some(last) and last < first), "--from is after --to"

fn PeriodOptions.period(self) -> Period { Period { from: @from, to: @to } }

data DuesOption {
  dues: cli.File?,  // a CSV file of what farmers owe
}

data PolicyOptions {
  recover: Share?,  // the most to recover, as a percentage of what's earned (50 by default)
  spare: Spare?,    // recover nothing from the first RUPEES that a farmer earns
}

fn PolicyOptions.policy(self) -> Policy {
  Policy { share: @recover else usual_share, spare: @spare }
}

Options is cli.Cli { command as "COMMAND" }

Files is cli.Cli {
  chart as "CHART", deliveries as "DELIVERIES", terms as "--terms FILE"
}

PeriodOptions is cli.Cli { from as "--from DATE", to as "--to DATE" }
DuesOption is cli.Cli { dues as "--dues FILE" }
PolicyOptions is cli.Cli { recover as "--recover PERCENT", spare as "--spare RUPEES" }

data Outcome { output: Text, exit_code: u8 = 0 }
type BadInput { message: Text }

fn read_text(file: cli.File) -> Text {
  io.read_text(file.path()) catch e { fail BadInput { message: "{e.unquoted()}" } }
}

fn read_chart(file: cli.File) -> Chart {
  text = read_text(file)
  chart_file.read(text) catch e { fail BadInput { message: "{file}: {e}" } }
}

fn read_terms(named: cli.File?) -> List<Term> {
  file = named else return []
  text = read_text(file)
  terms.read(text) catch e { fail BadInput { message: "{file}: {e}" } }
}

// Every row is checked, whatever the period.
fn read_deliveries(file: cli.File) -> List<Delivery> {
  text = read_text(file)
  deliveries.read(text) catch e {
    if e is BadAnswer(answer) { fail answer }
    fail BadInput { message: "{file}: {e}" }
  }
}

fn read_payroll(
  prices: Chart,
  center_terms: [Term],
  files: Files,
  dates: PeriodOptions,
) -> Payroll {
  proved require have_own_names(center_terms)

  register = dates.period().select(read_deliveries(files.deliveries))
  payroll.gather(payroll.price_lines(prices, center_terms, register))
}

fn read_dues(file: cli.File) -> List<Due> {
  text = read_text(file)
  dues.read(text) catch e { fail BadInput { message: "{file}: {e}" } }
}

fn audit_outcome(prices: Chart) -> Outcome {
  // The audit passes a chart exactly when better milk never earns less in it.
  claim result.exit_code == if repair.never_falls(prices) { 0 } else { 1 }

  // That's also when a repair would change nothing.
  claim (result.exit_code == 0) == (repair.repaired(prices) == prices)

  found = audit.findings(prices)
  needs_repair = found.any(finding => finding.needs_repair())
  Outcome { output: audit.report(prices, found), exit_code: if needs_repair { 1 } else { 0 } }
}

fn repair_outcome(prices: Chart) -> Outcome {
  proved require chart_file.has_bands(prices)
  claim chart_file.read(result.output) == repair.repaired(prices) and result.exit_code == 0

  Outcome { output: chart_file.write(repair.repaired(prices)) }
}

fn pay_outcome(
  prices: Chart,
  center_terms: [Term],
  take register: List<Delivery>,
  days: Period,
) -> Outcome {
  proved require have_own_names(center_terms)
  spec count = repair_cost.deliveries_raised(prices, days.select(old register))
  spec paise = repair_cost.paise_added(prices, center_terms, days.select(old register))

  // The cost follows the table if a delivery is paid from a repaired cell. What's left out is last.
  claim if succeeds {
    cost = Rupees.units(paise)
    counted = count.with_noun("delivery", "deliveries")
    notice = "Repaired cells add Rs {cost} to the new total, on {counted}. Run audit to see them."
    ending = report.left_out_notice(days.left_out(old register, []))
    any report.summary(_) returned summary {
      result.output == (if count == 0 { summary } else { "{summary}\n{notice}\n" }) + ending
    }
  }

  // A repair is never shown as a saving.
  claim if succeeds { paise >= 0 }

  left_out = report.left_out_notice(days.left_out(register, []))
  (priced, added) = payroll_with_cost(prices, center_terms, days.select(register))
  Outcome { output: report.summary(priced) + report.repair_notice(added) + left_out }
}

fn payout_outcome(
  prices: Chart,
  center_terms: [Term],
  take register: List<Delivery>,
  given: [Due],
  days: Period,
  policy: Policy,
) -> Outcome {
  proved require have_own_names(center_terms)
  spec count = repair_cost.deliveries_raised(prices, days.select(old register))
  spec paise = repair_cost.paise_added(prices, center_terms, days.select(old register))

  // As with `pay`, nothing is paid from a repaired cell, or left out, without a word.
  claim if succeeds {
    cost = Rupees.units(paise)
    counted = count.with_noun("delivery", "deliveries")
    notice = "Repaired cells add Rs {cost} to the new total, on {counted}. Run audit to see them."
    ending = report.left_out_notice(days.left_out(old register, given))
    paise >= 0 and any report.payout(_, _, _) returned table {
      result.output == (if count == 0 { table } else { "{table}\n{notice}\n" }) + ending
    }
  }

  left_out = report.left_out_notice(days.left_out(register, given))
  (priced, added) = payroll_with_cost(prices, center_terms, days.select(register))
  settled = payday.settle(priced.statements, given, days, policy)
  Outcome {
    output: report.payout(priced, settled, policy) + report.repair_notice(added) + left_out,
  }
}

fn payroll_with_cost(
  prices: Chart,
  center_terms: [Term],
  take register: List<Delivery>,
) -> (Payroll, RepairCost) {
  proved require have_own_names(center_terms)

  lines = payroll.price_lines(prices, center_terms, register)
  added = repair_cost.of(prices, center_terms, register)
  _ = take register  // Free it before the statements make another copy of every delivery.
  (payroll.gather(lines), added)
}

fn run(command: Command) -> Outcome {
  match command {
    :audit(chart) => audit_outcome(read_chart(chart))
    :repair(chart) => repair_outcome(read_chart(chart))
    :pay(files, dates) => pay_outcome(
      read_chart(files.chart),
      read_terms(files.terms),
      read_deliveries(files.deliveries),
      dates.period(),
    )
    :statements(files, dates, option, recovery) => {
      prices = read_chart(files.chart)
      center_terms = read_terms(files.terms)
      priced = read_payroll(prices, center_terms, files, dates)
      settled = option.dues.map(
        file => payday.settle(priced.statements, read_dues(file), dates.period(), recovery.policy())
      )
      Outcome { output: report.statements(priced, prices, center_terms, settled) }
    }
    :payout(files, dates, dues_file, recovery) => payout_outcome(
      read_chart(files.chart),
      read_terms(files.terms),
      read_deliveries(files.deliveries),
      read_dues(dues_file),
      dates.period(),
      recovery.policy(),
    )
    :carry(files, dates, dues_file, recovery) => {
      priced = read_payroll(read_chart(files.chart), read_terms(files.terms), files, dates)
      settled =
        payday.settle(priced.statements, read_dues(dues_file), dates.period(), recovery.policy())
      Outcome { output: dues.write(settled.carried) }
    }
  }
}

fn main() -> u8 {
  options = cli.read<Options>("milk-chart", reject_repeats: true) catch e { return cli.report(e) }
  outcome = run(options.command) catch e {
    return match e {
      BadInput(input) => io.report(2, "milk-chart: {system.unquoted_line(input.message)}")
      TooLarge(_) => io.report(2, "milk-chart: an amount is too large to count in paise")
      BadAnswer(answer) => io.report(3, "milk-chart: {answer}")
    }
  }

  io.write_stdout(outcome.output) catch e {
    return io.report(3, "milk-chart: the output is incomplete: {e}")
  }

  outcome.exit_code
}
