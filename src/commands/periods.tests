// What --from and --to select, and the lines that count what they leave out.
import server/scenarios { CommandResult, run_command, write_file }
import ../main { dues_header, milk_header, refusal, three_weeks_milk, with_tool }
import ../old_module

test "a period of one day pays for that day alone" with scenarios {
  stdout = """
    Farmer        Litres  Old Rs  New Rs  Change
    Asha Patil      7.00  226.09  226.80   +0.71
    Ravi Jadhav    10.00  359.00  393.00  +34.00
    Meena Shinde    4.50  147.15  145.80   -1.35
    Ganesh More     7.50    0.00    0.00    0.00  no rate for 1 delivery
    Total          29.00  732.24  765.60  +33.36

    Repaired cells add Rs 29.80 to the new total, on 2 deliveries. Run audit to see them.

    Left out 4 deliveries before the period, the earliest dated 2027-01-01.

    """
  with_tool(() => {
    expect run_command(
      "pay sample-chart.csv sample-milk.csv --from 2027-01-02 --to 2027-01-02 --terms sample-terms.csv"
    ) == CommandResult { stdout }
  })
}

test "a period gives the same figures as a register that's cut by hand" with scenarios {
  before = "before the period, the earliest dated 2026-12-31.\n"
  after = "after the period, the latest dated 2027-01-21.\n"
  (options, start, end, ending) = each(
    ("--from 2027-01-01", 1, 7, "\nLeft out 1 delivery {before}"),
    ("--to 2027-01-10", 0, 4, "\nLeft out 3 deliveries {after}"),
    (
      "--from 2027-01-10 --to 2027-01-20",
      2,
      6,
      "\nLeft out 2 deliveries {before}Left out 1 delivery {after}",
    ),
    (
      "--from 2027-01-02 --to 2027-01-09",
      0,
      0,
      "\nLeft out 2 deliveries {before}Left out 5 deliveries {after}",
    ),
    ("--from 0000-01-01 --to 9999-12-31", 0, 7, ""),
  )
  with_tool(() => {
    write_file("cut.csv", milk_header + three_weeks_milk.lines()[1..][start..end].join("\n"))
    expect run_command("pay small-chart.csv three-weeks-milk.csv {options}")
      == CommandResult { stdout: run_command("pay small-chart.csv cut.csv").stdout + ending }
    expect run_command("statements small-chart.csv three-weeks-milk.csv {options}")
      == CommandResult { stdout: run_command("statements small-chart.csv cut.csv").stdout }
  })
}

test "a delivery outside the period is checked, but not priced" with scenarios {
  with_tool(() => {
    write_file("slip.csv", "{milk_header}2026-12-31,A,5,41,28\n")
    expect run_command("pay sample-chart.csv slip.csv --from 2027-01-01")
      == refusal("slip.csv: fat: must be a percentage from 0 to 15, on line 2")

    write_file("huge.csv", "{milk_header}2026-12-31,A,90000000000000000,4,28\n")
    expect run_command("pay sample-chart.csv huge.csv --from 2027-01-01").exit_code == 0
    old_module.OldModule.estimate_solids.answer_next(:ok([97.0]))
    expect run_command("pay sample-chart.csv huge.csv --from 2027-01-01")
      == refusal("huge.csv: line 2: fat and estimated SNF come to more than 100%")
  })
}

test "a wrong year doesn't hide a delivery or a due" with scenarios {
  register = """
    date,farmer,litres,fat,clr,rate per litre
    2027-01-01,Asha,10,4.1,29.5,34
    2026-01-02,Asha,10,4.1,29.5,34
    2027-01-12,Asha,10,4.1,29.5,34
    2027-01-10,12,10,4.5,29,
    2027-01-11,Ravi,10,4.1,29.5,"34, ""old\"""
    """
  rows = "2026-12-20,Asha,Feed,100\n2072-01-01,Asha,Vet,60\n2027-01-10,12,-do-,20\n"
  stdout = """
    Farmer  Earned    Owed  Recovered  To pay  Still owed
    Asha    340.00  100.00     100.00  240.00        0.00
    12      352.00   20.00      20.00  332.00        0.00
    Total   692.00  120.00     120.00  572.00        0.00

    Repaired cells add Rs 352.00 to the new total, on 1 delivery. Run audit to see them.

    Left out 1 delivery before the period, the earliest dated 2026-01-02.
    Left out 2 deliveries after the period, the latest dated 2027-01-12.
    Left out 1 due after the period, the latest dated 2072-01-01.

    """
  with_tool(() => {
    write_file("milk.csv", register)
    write_file("dues.csv", "{dues_header}{rows}")
    expect run_command(
      "payout sample-chart.csv milk.csv dues.csv --from 2027-01-01 --to 2027-01-10"
    ) == CommandResult { stdout }
  })
}

// There are few of these, so that rows often share a day, or are on the period's first or last.
type Day = Int where 1 <= it <= 5

// The line that these days call for, if there are any.
fn left_out_line(days: [Day], one: Str, many: Str, side: Str) -> Text {
  if days.is_empty() { return "" }
  in_order = days.sorted()
  (end, day) = if side == "before" {
    ("earliest", in_order[0])
  } else {
    ("latest", in_order[days.size - 1])
  }

  noun = if days.size == 1 { one } else { many }
  "Left out {days.size} {noun} {side} the period, the {end} dated 2027-01-0{day}.\n"
}

// One cell of a table's last row, and whatever follows the blank line below it.
fn total_and_ending(stdout: Str, column: Size) -> (Text, Text) {
  (table, ending) = stdout.cut_text("\n\n")
  expect ending != ""
  cell = table.lines().last()?.words().get(column) else panic("there's a row of totals")
  (cell, ending else "")
}

test "every row is in the table or is counted below it" (
  delivered: List<Day>,
  billed: List<Day>,
  start: Day?,
  end: Day?,
) with scenarios {
  first = start else 1
  last = max(first, end else 5)
  var options = ""
  if start is not none { options.add(" --from 2027-01-0{first}") }
  if end is not none { options.add(" --to 2027-01-0{last}") }

  early = delivered.filter(day => day < first)
  late = delivered.filter(day => day > last)
  not_owed = billed.filter(day => day > last)
  milk_lines = left_out_line(early, "delivery", "deliveries", "before")
    + left_out_line(late, "delivery", "deliveries", "after")
  dues_line = left_out_line(not_owed, "due", "dues", "after")

  with_tool(() => {
    // Each delivery is one litre and each due one rupee, so the totals count the rows.
    write_file("milk.csv", milk_header + delivered.map(day => "2027-01-0{day},A,1,4,30\n").join(""))
    write_file("dues.csv", dues_header + billed.map(day => "2027-01-0{day},A,Feed,1\n").join(""))

    paid = run_command("pay small-chart.csv milk.csv{options}").stdout
    expect total_and_ending(paid, 1) == ("{delivered.size - early.size - late.size}.00", milk_lines)

    settled = run_command("payout small-chart.csv milk.csv dues.csv{options}").stdout
    expect total_and_ending(settled, 2)
      == ("{billed.size - not_owed.size}.00", milk_lines + dues_line)
  })
}
