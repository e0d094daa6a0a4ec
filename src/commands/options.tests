// The help, and command lines that are refused.
import server/scenarios { CommandResult, run_command, write_file }
import ../main { dues_commands, refusal, terms_header, with_tool }

test "the help gives a command's operands and options in order" with scenarios {
  payout_help = """
    usage: milk-chart payout [options] CHART DELIVERIES DUES
    print what to pay each farmer, less the dues that are recovered
      --terms FILE       a CSV file of incentives and deductions
      --from DATE        the period's first day, as YYYY-MM-DD
      --to DATE          the period's last day, as YYYY-MM-DD
      --recover PERCENT  the most to recover, as a percentage of what's earned (50 by default)
      --spare RUPEES     recover nothing from the first RUPEES that a farmer earns
      -h, --help

    """
  statements_help = """
    usage: milk-chart statements [options] CHART DELIVERIES
    print each farmer's deliveries, and how they were priced
      --terms FILE       a CSV file of incentives and deductions
      --from DATE        the period's first day, as YYYY-MM-DD
      --to DATE          the period's last day, as YYYY-MM-DD
      --dues FILE        a CSV file of what farmers owe
      --recover PERCENT  the most to recover, as a percentage of what's earned (50 by default)
      --spare RUPEES     recover nothing from the first RUPEES that a farmer earns
      -h, --help

    """
  with_tool(() => {
    expect run_command("payout --help") == CommandResult { stdout: payout_help }
    expect run_command("statements --help") == CommandResult { stdout: statements_help }
  })
}

test "a second file of terms is refused, and doesn't replace the first" with scenarios {
  with_tool(() => {
    write_file("bonus.csv", "{terms_header}Festival,incentive,1,,\n")
    command = each("pay", "statements")
    expect run_command(
      "{command} sample-chart.csv sample-milk.csv --terms sample-terms.csv --terms bonus.csv"
    ) == refusal("--terms was given twice (see --help)")
  })
}

test "a period that makes no sense is refused" with scenarios {
  command = each(
    "pay sample-chart.csv sample-milk.csv",
    "statements sample-chart.csv sample-milk.csv",
    "payout sample-chart.csv sample-milk.csv three-weeks-dues.csv",
    "carry sample-chart.csv sample-milk.csv three-weeks-dues.csv",
  )
  (options, problem) = each(
    ("--from 2027-01-11 --to 2027-01-10", "--from is after --to"),
    ("--from 2027-02-30", "--from must be a date, such as 2026-01-02"),
    ("--to 10/1/2027", "--to must be a date, such as 2026-01-02"),
    ("--from 2027-01-01 --from 2027-01-01", "--from was given twice"),
    ("--to 2027-01-01 --to 2027-01-02", "--to was given twice"),
  )
  with_tool(() => {
    expect run_command("{command} {options}") == refusal("{problem} (see --help)")
  })
}

test "a bad or repeated share is refused" with scenarios {
  (share, problem) = each(
    ("101", "--recover: must be a whole number from 0 to 100"),
    ("-1", "--recover: must be a whole number from 0 to 100"),
    ("12.5", "--recover has to be an integer"),
    ("50%", "--recover has to be an integer"),
    ("0x10", "--recover has to be an integer"),
    ("50 --recover 50", "--recover was given twice"),
  )
  with_tool(() => {
    expect run_command("{each(dues_commands)} three-weeks-dues.csv --recover {share}")
      == refusal("{problem} (see --help)")
  })
}

test "a bad or repeated amount to spare is refused" with scenarios {
  unreadable = "--spare has to be a number with at most 2 decimal places"
  (amount, problem) = each(
    ("-0.01", "--spare: can't be negative"),
    ("200.005", unreadable),
    ("1,200", unreadable),
    ("Rs200", unreadable),
    ("92233720368547758.08", unreadable),
    ("200 --spare 200", "--spare was given twice"),
  )
  with_tool(() => {
    expect run_command("{each(dues_commands)} three-weeks-dues.csv --spare {amount}")
      == refusal("{problem} (see --help)")
  })
}

test "a statement's share needs exactly one file of dues" with scenarios {
  with_tool(() => {
    expect run_command("statements small-chart.csv three-weeks-milk.csv --recover 50")
      == refusal("--recover needs --dues (see --help)")
    expect run_command(
      "statements small-chart.csv three-weeks-milk.csv --dues three-weeks-dues.csv --dues three-weeks-dues.csv"
    ) == refusal("--dues was given twice (see --help)")
  })
}

test "a statement can't spare anyone without dues" with scenarios {
  with_tool(() => {
    expect run_command("statements small-chart.csv three-weeks-milk.csv --spare {each(0, 200)}")
      == refusal("--spare needs --dues (see --help)")
  })
}
