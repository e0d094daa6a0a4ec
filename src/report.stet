// Lays the payments out for people to read.
import unicode
import ./payroll { Payroll, Statement, Totals }
import ./units { Rupees }

// One row for each farmer, with both payments.
pub fn summary(payroll: Payroll) -> Text {
  var rows: List<List<Text>> = [["Farmer", "Litres", "Old Rs", "New Rs", "Change"]]
  for statement in payroll.statements {
    rows.push(summary_row(statement.farmer(), statement.totals) + unpriced_note(statement))
  }

  rows.push(summary_row("Total", payroll.totals))
  unicode.format_table(rows, [:left, :right, :right, :right, :right])
}

fn summary_row(name: Str, totals: Totals) -> List<Text> {
  [
    name,
    "{totals.litres}",
    "{totals.old_amount}",
    "{totals.new_amount}",
    signed(totals.new_amount - totals.old_amount),
  ]
}

fn unpriced_note(statement: Statement) -> List<Text> {
  count = statement.lines.count(line => line.new_price.chart_rate is none)
  if count == 0 { [] } else { ["no rate for {count.with_noun("delivery", "deliveries")}"] }
}

fn signed(amount: Rupees) -> Text {
  if amount > 0 { "+{amount}" } else { "{amount}" }
}
