import ./chart_file

fn payroll_for(rows: Str) -> Payroll {
  prices = chart_file.read(",8.0\n4.0,33.33\n5.0,30.00\n")
  gather(price_lines(prices, [], deliveries.read("date,farmer,litres,fat,clr\n{rows}")))
}

test "a statement adds up the paise of its deliveries, each of which was rounded" {
  payroll = payroll_for("2027-01-01,A,0.5,4,28\n".repeat(2))
  expect payroll.statements[0].totals == Totals { litres: 1, old_amount: 33.32, new_amount: 33.34 }
}

test "only the new payment uses the repaired chart" {
  expect payroll_for("2027-01-01,A,10,5.5,28").totals
    == Totals { litres: 10, old_amount: 300.00, new_amount: 333.30 }
}

test "each farmer has one statement, in the order of their first rows" {
  payroll = payroll_for("2027-01-02,Ravi,1,4,28\n2027-01-01,Asha,2,4,28\n2027-01-01, RAVI,4,3,28")
  expect payroll.statements.map(statement => "{statement.farmer()} {statement.totals.litres}")
    == ["Ravi 5.00", "Asha 2.00"]
}

test "a statement has the farmer's name as it was first written" {
  rows = ["\u{200c}", "", "\u{200d}"].map(joiner => "2027-01-01,രാമന്{joiner},1,4,28\n").join("")
  expect payroll_for(rows).statements.map(each => "{each.farmer()} {each.totals.litres}")
    == ["രാമന്\u{200c} 2.00", "രാമന്\u{200d} 1.00"]
}

test "the center's totals are those of all its farmers" {
  payroll = payroll_for("2027-01-01,A,10,5.5,28\n2027-01-01,B,0.5,4,28\n2027-01-02,A,2,3,28")
  expect payroll.statements.map(statement => statement.totals) == [
    Totals { litres: 12, old_amount: 300.00, new_amount: 333.30 },
    Totals { litres: 0.5, old_amount: 16.66, new_amount: 16.67 },
  ]
  expect payroll.totals == Totals { litres: 12.5, old_amount: 316.66, new_amount: 349.97 }
}

test "the center's total is refused if it's too large to hold, though each farmer's fits" {
  // One case overflows the amounts, and the other only the litres, of milk that has no rate.
  milk = each("2000000000000000,4,28", "90000000000000000,3,28")
  expect payroll_for("2027-01-01,A,{milk}") succeeds
  expect payroll_for("2027-01-01,A,{milk}\n2027-01-01,B,{milk}") fails TooLarge {}
}

test "a total that's too large to hold is refused" {
  expect payroll_for("2027-01-01,A,2000000000000000,4,28\n".repeat(2)) fails TooLarge {}
}
