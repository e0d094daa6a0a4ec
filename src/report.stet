// Lays the payments out for people to read.
import unicode
import ./account { Account, Balance, Policy }
import ./chart { Chart }
import ./payday { Payday, are_paired }
import ./payroll { Line, Payroll, Statement, Totals }
import ./period { LeftOut }
import ./repair_cost { RepairCost }
import ./terms { Term }
import ./units { Rupees, show_reading }

// One row for each farmer, with both payments.
pub fn summary(payroll: Payroll) -> Text {
  var rows: List<List<Text>> = [["Farmer", "Litres", "Old Rs", "New Rs", "Change"]]
  for statement in payroll.statements {
    rows.push(summary_row(statement.farmer(), statement.totals) + unpriced_note(statement))
  }

  rows.push(summary_row("Total", payroll.totals))
  unicode.format_table(rows, [:left, :right, :right, :right, :right])
}

// One row for each farmer who has deliveries or owes something.
pub fn payout(payroll: Payroll, settled: Payday, policy: Policy) -> Text {
  // Statements and accounts are paired by position, which is how `payday.settle` lists them.
  proved require are_paired(payroll.statements, settled.accounts)

  var rows: List<List<Text>> = [["Farmer", "Earned", "Owed", "Recovered", "To pay", "Still owed"]]
  for at, each in settled.accounts {
    note: List<Text> = match payroll.statements.get(at) {
      some(statement) => payout_note(statement, each.balance, policy)
      none => ["no deliveries"]
    }

    rows.push(payout_row(each.farmer, each.balance) + note)
  }

  rows.push(payout_row("Total", settled.totals))
  unicode.format_table(rows, [:left, :right, :right, :right, :right, :right])
}

// Follows the summary or the payout. It's empty if no delivery was paid from a repaired cell.
pub fn repair_notice(cost: RepairCost) -> Text {
  if cost.deliveries == 0 { return "" }
  count = cost.deliveries.with_noun("delivery", "deliveries")
  "\nRepaired cells add Rs {cost.amount} to the new total, on {count}. Run audit to see them.\n"
}

// Ends the summary or the payout. It gives the farthest dates, since those show up a wrong year.
pub fn left_out_notice(left_out: LeftOut) -> Text {
  claim result.is_empty()
    == (left_out.early.is_empty() and left_out.late.is_empty() and left_out.late_dues.is_empty())

  var lines = ""
  if left_out.early.min() is some(date) {
    count = left_out.early.size.with_noun("delivery", "deliveries")
    lines.add("Left out {count} before the period, the earliest dated {date}.\n")
  }

  if left_out.late.max() is some(date) {
    count = left_out.late.size.with_noun("delivery", "deliveries")
    lines.add("Left out {count} after the period, the latest dated {date}.\n")
  }

  if left_out.late_dues.max() is some(date) {
    count = left_out.late_dues.size.with_noun("due")
    lines.add("Left out {count} after the period, the latest dated {date}.\n")
  }

  if lines.is_empty() { "" } else { "\n{lines}" }
}

// Read as a number, the cell is exactly this figure.
spec fn shows<D: Decimal>(cell: Str, figure: D) -> Bool { D.read(cell) == figure }

fn summary_row(name: Str, totals: Totals) -> List<Text> {
  claim result.size == 5
    and result[0] == name
    and shows(result[1], totals.litres)
    and shows(result[2], totals.old_amount)
    and shows(result[3], totals.new_amount)

  [
    name,
    "{totals.litres}",
    "{totals.old_amount}",
    "{totals.new_amount}",
    signed(totals.new_amount - totals.old_amount),
  ]
}

fn payout_row(name: Str, balance: Balance) -> List<Text> {
  // Earned is Recovered plus To pay, and Owed is Recovered plus Still owed.
  claim result.size == 6
    and result[0] == name
    and shows(result[1], balance.earned)
    and shows(result[2], balance.owed)
    and shows(result[3], balance.recovered)
    and shows(result[4], balance.earned - balance.recovered)
    and shows(result[5], balance.owed - balance.recovered)

  Balance { earned, owed, recovered } = balance
  [name, "{earned}", "{owed}", "{recovered}", "{balance.to_pay()}", "{balance.still_owed()}"]
}

// A row's notes share one cell, and a row with none has no such cell.
fn payout_note(statement: Statement, balance: Balance, policy: Policy) -> List<Text> {
  var found = unpriced_note(statement)
  if balance.owed > 0 and policy.spares(balance.earned) { found.push("spared") }
  if found.is_empty() { [] } else { [found.join(", ")] }
}

fn unpriced_note(statement: Statement) -> List<Text> {
  count = statement.lines.count(line => line.new_price.chart_rate is none)
  if count == 0 { [] } else { ["no rate for {count.with_noun("delivery", "deliveries")}"] }
}

fn signed(amount: Rupees) -> Text {
  if amount > 0 { "+{amount}" } else { "{amount}" }
}

// A page for each farmer, with every delivery. `prices` is the chart before its repair.
pub fn statements(payroll: Payroll, prices: Chart, terms: [Term], settled: Payday?) -> Text {
  // A page ends with the account at its own position, so that has to be the same farmer's.
  proved require if settled is some(day) { are_paired(payroll.statements, day.accounts) }

  if payroll.statements.is_empty() { return "No deliveries.\n" }
  pages = List.filled_by(payroll.statements.size, at => {
    ending = if settled is some(day) { dues_lines(day.accounts[at]) } else { "" }
    page(payroll.statements[at], prices, terms) + ending
  })

  pages.join("\n")
}

fn dues_lines(settled: Account) -> Text {
  var rows = List<List<Text>>()
  for recovery in settled.recoveries {
    what = "{recovery.due.item} of {recovery.due.date}"
    rows.push(["Recovered Rs {recovery.amount} for {what}, leaving Rs {recovery.left()}."])
  }

  balance = settled.balance
  rows.push(["To pay Rs {balance.to_pay()}. Still owed Rs {balance.still_owed()}."])

  // A table makes any control characters in an item harmless.
  unicode.format_table(rows, [])
}

fn page(statement: Statement, prices: Chart, terms: [Term]) -> Text {
  var rows: List<List<Text>> = [
    ["Date", "Litres", "Fat", "SNF", "Chart", "Plus", "Less", "Rate", "New Rs", "Old Rs", "Notes"],
  ]
  for line in statement.lines { rows.push(delivery_row(line, notes(line, prices, terms))) }
  rows.push(total_row(statement.totals))

  // The name goes through a table too, which makes any control characters in it harmless.
  unicode.format_table([[statement.farmer()]], [])
    + unicode.format_table(rows, [:left] + List.filled(9, unicode.Align.right))
}

fn total_row(totals: Totals) -> List<Text> {
  claim result.size == 10
    and shows(result[1], totals.litres)
    and shows(result[8], totals.new_amount)
    and shows(result[9], totals.old_amount)

  Totals { litres, old_amount, new_amount } = totals
  ["Total", "{litres}", "", "", "", "", "", "", "{new_amount}", "{old_amount}"]
}

fn delivery_row(line: Line, notes: [Text]) -> List<Text> {
  // The figures that a farmer checks by hand are the ones that were proved to add up.
  claim result.size == 11
    and shows(result[1], line.delivery.milk.litres)
    and (if line.new_price.chart_rate is some(rate) {
      shows(result[4], rate)
    } else {
      result[4] == "-"
    })
    and shows(result[5], line.new_price.incentives)
    and shows(result[6], line.new_price.deductions)
    and shows(result[7], line.new_price.rate)
    and shows(result[8], line.new_price.amount)
    and shows(result[9], line.old_price.amount)

  milk = line.delivery.milk
  price = line.new_price
  [
    "{line.delivery.date}",
    "{milk.litres}",
    show_reading(milk.fat),
    show_reading(milk.solids),
    if price.chart_rate is some(rate) { "{rate}" } else { "-" },
    "{price.incentives}",
    "{price.deductions}",
    "{price.rate}",
    "{price.amount}",
    "{line.old_price.amount}",
    notes.join(", "),
  ]
}

// Says why the two payments differ, apart from rounding.
fn notes(line: Line, prices: Chart, terms: [Term]) -> List<Text> {
  milk = line.delivery.milk
  rate = line.new_price.chart_rate else return ["no rate for this milk"]

  var found = List<Text>()
  unrepaired = prices.rate(milk.fat, milk.solids)
  if unrepaired != rate { found.push("repaired cell") }

  // The old module's rate for a gap is zero.
  if line.old_price.rate != (unrepaired else 0) { found.push("old lookup missed the band") }
  for term in terms {
    if term.applies_to(milk) { found.push(term.name) }
  }

  found
}
