// The terms and lemmas for claims about a gathered payroll.
part of payroll

spec fn lines_of(farmer_key: Text, lines: [Line]) -> [Line] {
  lines.filter(line => line.delivery.farmer_key == farmer_key)
}

spec fn come_to(statements: [Statement], totals: Totals) -> Bool {
  statements.sum(statement => statement.totals.litres.units) == totals.litres.units
    and statements.sum(statement => statement.totals.old_amount.units) == totals.old_amount.units
    and statements.sum(statement => statement.totals.new_amount.units) == totals.new_amount.units
}

spec fn totals_fit(lines: [Line]) -> Bool {
  lines.all(line => line.old_price.amount >= 0 and line.new_price.amount >= 0)
    and lines.sum(line => line.delivery.milk.litres.units) <= Int.max_value()
    and lines.sum(line => line.old_price.amount.units) <= Int.max_value()
    and lines.sum(line => line.new_price.amount.units) <= Int.max_value()
}

// Gathering only changes the order of the cans.
pub proof fn has_the_same_cans(gathered: Payroll, lines: [Line]) {
  require gather(lines) returns gathered
  claim is_permutation(gathered.cans(), lines.map(line => line.delivery.milk))

  listed = gathered.statements.flat_map(statement => statement.lines)
  prove every line in listed + lines { listed.count_of(line) == lines.count_of(line) } by {
    is_listed_as_often(line, gathered.statements, lines)
  }

  has_a_can_for_each_line(gathered.statements)
  permutation_map(listed, lines, line => line.delivery.milk)
}

// If a line's farmer has a statement, the statements have that line as often as `lines` does.
proof fn is_listed_as_often(line: Line, statements: [Statement], lines: [Line]) {
  require every at, statement in statements {
    statement.lines == lines_of(statement.farmer_key(), lines)
      and every earlier in statements[..at] { earlier.farmer_key() != statement.farmer_key() }
  }

  spec has_statement = statements.any(each => each.farmer_key() == line.delivery.farmer_key)
  claim statements.flat_map(statement => statement.lines).count_of(line)
    == if has_statement { lines.count_of(line) } else { 0 }

  if statements.size > 0 {
    is_listed_as_often(line, statements[..statements.size - 1], lines)
  }
}

proof fn has_a_can_for_each_line(statements: [Statement]) {
  claim statements.flat_map(statement => statement.lines.map(line => line.delivery.milk))
    == statements.flat_map(statement => statement.lines).map(line => line.delivery.milk)

  if statements.size > 0 { has_a_can_for_each_line(statements[..statements.size - 1]) }
}
