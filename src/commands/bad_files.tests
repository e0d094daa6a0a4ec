// Files that are refused, those that only just aren't, and which error comes first.
import server/scenarios { CommandResult, run_command, write_file }
import ../main {
  dues_commands, dues_header, milk_header, refusal, sample_chart, sample_milk, sample_terms,
  terms_header, with_tool,
}

test "a chart that can't be read is refused, with the place" with scenarios {
  with_tool(() => {
    write_file("order.csv", ",8\n4,30\n3,29\n")
    write_file("quote.csv", ",8\n4,\"30\n")
    expect run_command("audit x") == refusal("x: no such file or folder")
    expect run_command("audit order.csv")
      == refusal("order.csv: line 3, column 1: each edge must be above the one before it")
    expect run_command("audit quote.csv") == refusal("quote.csv: a quote isn't closed, on line 2")
  })
}

test "stray quotes can't hide a chart's row in its corner" with scenarios {
  with_tool(() => {
    write_file("joined.csv", "\"fat,8,9\n3\",28,29\n4,30,31\n")
    expect run_command("repair joined.csv") == refusal(
      "joined.csv: line 1: a quote that's closed on a later line joins two rows into one"
    )
  })
}

test "a row of commas at the top of each file changes nothing" with scenarios {
  with_tool(() => {
    stdout =
      run_command("statements sample-chart.csv sample-milk.csv --terms sample-terms.csv").stdout
    write_file("chart.csv", concat([",,,,,\r\n", sample_chart]))
    write_file("milk.csv", concat(["\u{feff},,,,\r\n", sample_milk]))
    write_file("terms.csv", concat([",,,,\r\n", sample_terms]))
    expect run_command("statements chart.csv milk.csv --terms terms.csv")
      == CommandResult { stdout }
  })
}

test "one bad row stops the run, so that nobody is paid short" with scenarios {
  with_tool(() => {
    write_file("zero.csv", "{milk_header}2027-01-01,A,5,4,28\n2027-01-01,A,0,4,28\n")
    write_file("huge.csv", "{milk_header}2027-01-01,A,90000000000000000,4,28\n")
    expect run_command("pay sample-chart.csv zero.csv")
      == refusal("zero.csv: litres: must be above 0, on line 3")
    expect run_command("pay sample-chart.csv huge.csv")
      == refusal("an amount is too large to count in paise")
    expect run_command("pay sample-chart.csv sample-milk.csv --terms sample-milk.csv")
      == refusal("sample-milk.csv: the first row has no column named name")
  })
}

test "a reading that has lost its decimal point is refused, with the limit" with scenarios {
  command = each("pay", "statements")
  (readings, problem) = each(
    ("41,28", "fat: must be a percentage from 0 to 15"),
    ("410,28", "fat: must be a percentage from 0 to 15"),
    ("15.01,28", "fat: must be a percentage from 0 to 15"),
    ("4.1,280", "clr: can't be above 40"),
    ("4.1,40.01", "clr: can't be above 40"),
  )
  with_tool(() => {
    write_file(
      "slip.csv",
      "{milk_header}2027-01-01,Asha,10,4.1,28\n2027-01-01,Ravi,10,{readings}\n",
    )
    expect run_command("{command} sample-chart.csv slip.csv")
      == refusal("slip.csv: {problem}, on line 3")
  })
}

test "readings may be exactly on their limits, and a threshold above them" with scenarios {
  stdout = """
    Farmer  Litres  Old Rs  New Rs  Change
    Asha     10.00  312.00  325.00  +13.00
    Ravi      2.00   87.80   87.80    0.00
    Total    12.00  399.80  412.80  +13.00

    """
  with_tool(() => {
    write_file("top.csv", "{milk_header}2027-01-01,Asha,10,4.1,28\n2027-01-01,Ravi,2,15,40\n")
    write_file("rich.csv", "{terms_header}Very rich,incentive,1,fat,20\n")
    expect run_command("pay sample-chart.csv top.csv --terms rich.csv") == CommandResult { stdout }

    // So may a chart's edge.
    write_file("tall.csv", concat([sample_chart, "41,50,50,50,50,50\n"]))
    expect run_command("pay tall.csv top.csv --terms rich.csv") == CommandResult { stdout }
  })
}

test "evening milk in its own columns isn't left unpaid" with scenarios {
  register = """
    date,farmer,litres,fat,clr,evening litres,evening fat,evening clr
    2027-01-01,Asha,10,4.1,29.5,8,4.1,29.5
    """
  command = each(
    "pay sample-chart.csv wide.csv",
    "statements sample-chart.csv wide.csv",
    "payout sample-chart.csv wide.csv three-weeks-dues.csv",
    "carry sample-chart.csv wide.csv three-weeks-dues.csv",
  )
  problem = `the column "evening litres" wouldn't be paid, since each delivery needs its own row`
  with_tool(() => {
    write_file("wide.csv", register)
    expect run_command(command) == refusal("wide.csv: line 1: {problem}")
  })
}

test "a term that's listed twice isn't charged twice" with scenarios {
  rows = """
    Chilling,deduction,0.30,,
    Full can,incentive,0.25,litres,10
    chilling,deduction,0.30,,
    """
  with_tool(() => {
    write_file("twice.csv", "{terms_header}{rows}")
    command = each("pay", "statements")
    expect run_command("{command} sample-chart.csv sample-milk.csv --terms twice.csv")
      == refusal("twice.csv: line 4: an earlier term has the same name")
  })
}

test "a term with no name isn't charged" with scenarios {
  with_tool(() => {
    write_file("nameless.csv", "{terms_header},deduction,1.00,,\n")
    command = each("pay", "statements")
    expect run_command("{command} sample-chart.csv sample-milk.csv --terms nameless.csv")
      == refusal("nameless.csv: name: can't be blank, on line 2")
  })
}

test "a bad due is refused, whatever its date" with scenarios {
  with_tool(() => {
    write_file("dues.csv", "{dues_header}2027-01-03,Asha,Advance,300\n2027-02-01,Ravi,Feed,0\n")
    expect run_command("{each(dues_commands)} dues.csv --from 2027-01-01 --to 2027-01-10")
      == refusal("dues.csv: amount: must be above 0, on line 3")
  })
}

test "dues that are too large to add up are refused, but only once they're owed" with scenarios {
  rows = "2027-01-01,Asha,Land,90000000000000000\n2027-01-02,Om,Land,90000000000000000"
  command = each(dues_commands)
  with_tool(() => {
    write_file("huge.csv", "{dues_header}{rows}")
    expect run_command("{command} huge.csv --to 2027-01-01").exit_code == 0
    expect run_command("{command} huge.csv") == refusal("an amount is too large to count in paise")
  })
}

fn line_break_refusal(file: Str, line: Int) -> CommandResult {
  refusal("{file}: line {line}: a row must be one line, so look for a line break or a stray quote")
}

test "ditto marks on two rows don't make a delivery vanish" with scenarios {
  register = """
    date,farmer,litres,fat,clr,shift
    2027-01-01,Asha,5,4,28,morning
    2027-01-01,Ravi,5,4,28,"
    2027-01-01,Meena,5,4,28,"
    """
  with_tool(() => {
    write_file("ditto.csv", register)
    expect run_command("pay sample-chart.csv ditto.csv") == line_break_refusal("ditto.csv", 3)
  })
}

test "ditto marks don't pay one farmer for another's milk" with scenarios {
  register = """
    date,farmer,shift,litres,fat,clr,note
    2027-01-01,Asha,morning,10,4.1,29.5,
    2027-01-01,Ravi,",2,4.1,29.5,
    2027-01-01,Meena,",20,4.1,29.5,"late
    new can"
    """
  with_tool(() => {
    write_file("ditto.csv", register)
    expect run_command("pay sample-chart.csv ditto.csv") == line_break_refusal("ditto.csv", 3)
  })
}

test "ditto marks don't make a due vanish, though a row is a cell short" with scenarios {
  ledger = """
    date,farmer,item,amount,by,note
    2027-01-01,Asha,Feed,100,Om,bran
    2027-01-01,Ravi,Vet,50,"
    2027-01-01,Meena,Feed,300,",late
    """
  with_tool(() => {
    write_file("ditto.csv", ledger)
    expect run_command("{each(dues_commands)} ditto.csv") == line_break_refusal("ditto.csv", 3)
  })
}

test "a term's note can't take two lines" with scenarios {
  center_terms = "{terms_header.trim()},note\nChilling,deduction,0.30,,,\"agreed\nin May\"\n"
  with_tool(() => {
    write_file("noted.csv", center_terms)
    expect run_command("pay sample-chart.csv sample-milk.csv --terms noted.csv")
      == line_break_refusal("noted.csv", 2)
  })
}

test "the chart's fault comes first, then the terms', the deliveries' and the dues'"
    with scenarios {
  (command, dues_file) =
    each(("pay", ""), ("statements", " --dues d"), ("payout", " d"), ("carry", " d"))
  (files, missing) = each(
    ("a c --terms b", "a"),
    ("sample-chart.csv c --terms b", "b"),
    ("sample-chart.csv c --terms sample-terms.csv", "c"),
  )
  with_tool(() => {
    expect run_command("{command} {files}{dues_file}")
      == refusal("{missing}: no such file or folder")
  })
}

test "only payout reports bad dues before milk that can't be priced" with scenarios {
  too_large = refusal("an amount is too large to count in paise")
  with_tool(() => {
    write_file("huge.csv", "{milk_header}2027-01-01,A,90000000000000000,4,28\n")
    expect run_command("payout sample-chart.csv huge.csv x") == refusal("x: no such file or folder")
    expect run_command("carry sample-chart.csv huge.csv x") == too_large
    expect run_command("statements sample-chart.csv huge.csv --dues x") == too_large
  })
}
