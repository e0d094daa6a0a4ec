// Runs the real main on a simulated machine. The tests in commands/, which has a file for each
// subject, share the files and helpers that are here.
import server/scenarios { CommandResult, run_command, start_command, write_file }

pub const milk_header = "date,farmer,litres,fat,clr\n"
pub const dues_header = "date,farmer,item,amount\n"
pub const terms_header = "name,kind,per_litre,measure,threshold\n"

pub const sample_chart: [u8] = embed "../sample/chart.csv"
pub const sample_milk: [u8] = embed "../sample/deliveries.csv"
pub const sample_terms: [u8] = embed "../sample/terms.csv"

// Unlike the sample's chart, this needs no repair.
const small_chart = "fat/snf,8.0,8.5\n3.0,30.00,31.00\n4.0,33.00,34.00\n"

pub const three_weeks_milk = """
  date,farmer,litres,fat,clr
  2026-12-31,RAVI,9,4.2,30
  2027-01-01,Asha,10,4.2,30
  2027-01-10,Ravi,5.25,3.5,30
  2027-01-10,Meena,4,4.2,28
  2027-01-11,Asha,8,4.2,30
  2027-01-20,Ravi,6,3.5,30
  2027-01-21,Meena,3,4.2,30
  """

const three_weeks_dues = """
  date,farmer,item,amount
  2027-01-03,asha,Advance,300
  2026-12-20,Asha,Feed,100
  2027-01-10,Ravi,"Feed, 2 bags",90.5
  2027-01-10,Ravi, Vet ,20
  2027-01-11,Ravi,Minerals,40
  2027-01-15,Om,Feed,75
  """

// The machine starts with these files, which no test overwrites. A test writes any others itself.
pub fn with_tool(scene: fn()) {
  scenarios.run(
    main,
    autostart: false,
    files: [
      ("sample-chart.csv", sample_chart),
      ("sample-milk.csv", sample_milk),
      ("sample-terms.csv", sample_terms),
      ("small-chart.csv", small_chart),
      ("three-weeks-milk.csv", three_weeks_milk),
      ("three-weeks-dues.csv", three_weeks_dues),
    ],
    scene,
  )
}

// Each of these is followed by the name of a dues file.
pub const dues_commands: List<Text> = [
  "payout small-chart.csv three-weeks-milk.csv",
  "carry small-chart.csv three-weeks-milk.csv",
  "statements small-chart.csv three-weeks-milk.csv --dues",
]

pub fn refusal(message: Str) -> CommandResult {
  CommandResult { exit_code: 2, stderr: "milk-chart: {message}\n" }
}

test "a fault in the Python module isn't blamed on the register" with scenarios {
  stderr = "milk-chart: the Python module gave no usable answer\n"
  with_tool(() => {
    old_module.OldModule.estimate_solids.answer_next(:ok([]))
    expect run_command("pay sample-chart.csv sample-milk.csv")
      == CommandResult { exit_code: 3, stderr }
  })
}

test "output that's lost is reported" with scenarios {
  with_tool(() => {
    process = start_command("audit sample-chart.csv")
    process.close_output()
    expect process.wait_for_exit(1m) == 3
  })
}

test "a payout keeps half of the earnings for dues, and lists those who only owe" with scenarios {
  rows = "2027-01-02,Ravi,Feed,50\n2027-01-03,asha,Advance,300\n2026-12-20,Asha,Feed,100\n"
  stdout = """
    Farmer  Earned    Owed  Recovered  To pay  Still owed
    Asha    340.00  400.00     170.00  170.00      230.00
    Ravi      0.00   50.00       0.00    0.00       50.00  no deliveries
    Total   340.00  450.00     170.00  170.00      280.00

    """
  with_tool(() => {
    write_file("one.csv", "{milk_header}2027-01-01,Asha,10,4.2,30\n")
    write_file("dues.csv", "{dues_header}{rows}")
    expect run_command("payout small-chart.csv one.csv dues.csv") == CommandResult { stdout }
  })
}

test "a payout has pay's notes, shows up a mistyped name, and leaves out later dues"
    with scenarios {
  rows = """
    2027-01-11,Om Pawar,Feed,75
    2026-12-28,ASHA  PATIL,Feed,1250
    2027-01-10,Ravi Jadhav,Vet,60
    2027-01-10,Ravi Jadhav,Vet,60
    2027-01-11,Meena Shinde,Advance,500
    2027-01-02,Ganesh Mor,Feed,80
    """
  stdout = """
    Farmer         Earned     Owed  Recovered   To pay  Still owed
    Asha Patil     445.85  1250.00     222.92   222.93     1027.08
    Ravi Jadhav    917.40   120.00     120.00   797.40        0.00
    Meena Shinde   297.31     0.00       0.00   297.31        0.00
    Ganesh More    228.80     0.00       0.00   228.80        0.00  no rate for 1 delivery
    Ganesh Mor       0.00    80.00       0.00     0.00       80.00  no deliveries
    Total         1889.36  1450.00     342.92  1546.44     1107.08

    Repaired cells add Rs 181.31 to the new total, on 3 deliveries. Run audit to see them.

    Left out 2 dues after the period, the latest dated 2027-01-11.

    """
  with_tool(() => {
    write_file("dues.csv", "{dues_header}{rows}")
    expect run_command(
      "payout sample-chart.csv sample-milk.csv dues.csv --terms sample-terms.csv --to 2027-01-10"
    ) == CommandResult { stdout }
  })
}

test "those who only owe are ordered and spelled by their first owed rows" with scenarios {
  rows = """
    2027-01-10,OM,Feed,1
    2027-01-09,ravi,Feed,2
    2027-01-08,Om,Feed,4
    1999-01-01,om,Feed,8
    """
  stdout = """
    Farmer  Earned   Owed  Recovered  To pay  Still owed
    ravi      0.00   2.00       0.00    0.00        2.00  no deliveries
    Om        0.00  12.00       0.00    0.00       12.00  no deliveries
    Total     0.00  14.00       0.00    0.00       14.00

    Left out 2 deliveries before the period, the earliest dated 2026-12-31.
    Left out 5 deliveries after the period, the latest dated 2027-01-21.
    Left out 1 due after the period, the latest dated 2027-01-10.

    """
  with_tool(() => {
    write_file("dues.csv", "{dues_header}{rows}")
    expect run_command(
      "payout small-chart.csv three-weeks-milk.csv dues.csv --from 2027-01-02 --to 2027-01-09"
    ) == CommandResult { stdout }
  })
}

test "what's carried from one payday is recovered on the next" with scenarios {
  carried = """
    date,farmer,item,amount
    2027-01-03,asha,Advance,230.00
    2027-01-10,Ravi,"Feed, 2 bags",9.13
    2027-01-10,Ravi,Vet,20.00
    2027-01-11,Ravi,Minerals,40.00
    2027-01-15,Om,Feed,75.00

    """
  stdout = """
    Farmer  Earned    Owed  Recovered  To pay  Still owed
    Asha    272.00  230.00     217.60   54.40       12.40
    Ravi    186.00   69.13      69.13  116.87        0.00
    Om        0.00   75.00       0.00    0.00       75.00  no deliveries
    Total   458.00  374.13     286.73  171.27       87.40

    Left out 4 deliveries before the period, the earliest dated 2026-12-31.
    Left out 1 delivery after the period, the latest dated 2027-01-21.

    """
  with_tool(() => {
    expect run_command(
      "carry small-chart.csv three-weeks-milk.csv three-weeks-dues.csv --from 2027-01-01 --to 2027-01-10"
    ) == CommandResult { stdout: carried }
    write_file("next.csv", carried)
    options = "--from 2027-01-11 --to 2027-01-20 --recover 80"
    expect run_command("payout small-chart.csv three-weeks-milk.csv next.csv {options}")
      == CommandResult { stdout }
  })
}

test "carry uses the terms and the share, and keeps its heading when all is cleared"
    with scenarios {
  command = "carry sample-chart.csv sample-milk.csv dues.csv --recover 100"
  with_tool(() => {
    write_file("dues.csv", "{dues_header}2027-01-01,Asha Patil,Feed,449.90")
    expect run_command("{command} --terms sample-terms.csv")
      == CommandResult { stdout: "{dues_header}2027-01-01,Asha Patil,Feed,4.05\n" }
    expect run_command(command) == CommandResult { stdout: dues_header }
  })
}

test "with dues, a statement ends with what was recovered and what's left" with scenarios {
  stdout = """
    Asha
    Date        Litres  Fat    SNF  Chart  Plus  Less   Rate  New Rs  Old Rs  Notes
    2027-01-01   10.00  4.2  8.742  34.00  0.00  0.00  34.00  340.00  340.00
    Total        10.00                                        340.00  340.00
    Recovered Rs 100.00 for Feed of 2026-12-20, leaving Rs 0.00.
    Recovered Rs 70.00 for Advance of 2027-01-03, leaving Rs 230.00.
    To pay Rs 170.00. Still owed Rs 230.00.

    Ravi
    Date        Litres  Fat    SNF  Chart  Plus  Less   Rate  New Rs  Old Rs  Notes
    2027-01-10    5.25  3.5  8.595  31.00  0.00  0.00  31.00  162.75  162.75
    Total         5.25                                        162.75  162.75
    Recovered Rs 81.37 for Feed, 2 bags of 2027-01-10, leaving Rs 9.13.
    Recovered Rs 0.00 for Vet of 2027-01-10, leaving Rs 20.00.
    To pay Rs 81.38. Still owed Rs 29.13.

    Meena
    Date        Litres  Fat    SNF  Chart  Plus  Less   Rate  New Rs  Old Rs  Notes
    2027-01-10    4.00  4.2  8.242  33.00  0.00  0.00  33.00  132.00  132.00
    Total         4.00                                        132.00  132.00
    To pay Rs 132.00. Still owed Rs 0.00.

    """
  options = "--dues three-weeks-dues.csv --from 2027-01-01 --to 2027-01-10"
  with_tool(() => {
    expect run_command("statements small-chart.csv three-weeks-milk.csv {options}")
      == CommandResult { stdout }
  })
}

test "a farmer who only owes has no page" with scenarios {
  with_tool(() => {
    expect not run_command(
      "statements small-chart.csv three-weeks-milk.csv --dues three-weeks-dues.csv"
    ).stdout.contains("Om")
    expect run_command(
      "statements small-chart.csv three-weeks-milk.csv --dues three-weeks-dues.csv --from 2028-01-01"
    ) == CommandResult { stdout: "No deliveries.\n" }
  })
}

test "an item can't control the terminal or add a line to a statement" with scenarios {
  with_tool(() => {
    write_file("odd.csv", "{dues_header}2027-01-01,Asha,A\x1b[2J\x0bB,500\n")
    expect run_command(
      "statements small-chart.csv three-weeks-milk.csv --dues odd.csv --recover 10"
    ).stdout.contains("Rs 61.20 for A\u{fffd}[2J\u{fffd}B of 2027-01-01, leaving Rs 438.80.\n")
  })
}

// Runs a scene with these rows in milk.csv and dues.csv. By its chart.csv, a litre at CLR 30 earns
// Rs 34 from fat 4.0, Rs 32 from fat 3.5, and nothing below that.
fn with_payday(milk_rows: Str, dues_rows: Str, scene: fn()) {
  with_tool(() => {
    write_file("chart.csv", "fat/snf,8.0,8.5\n3.5,30.00,32.00\n4.0,32.00,34.00\n")
    write_file("milk.csv", milk_header + milk_rows)
    write_file("dues.csv", dues_header + dues_rows)
    scene()
  })
}

// Asha earns Rs 170, and Ravi Rs 680.
const small_and_large_can = "2027-01-02,Asha,5,4.0,30\n2027-01-02,Ravi,20,4.0,30\n"
const feed_and_advance = "2026-12-20,Asha,Feed,400\n2026-12-22,Ravi,Advance,500\n"

test "a small earner is spared, and the others go on repaying" with scenarios {
  stdout = """
    Farmer  Earned    Owed  Recovered  To pay  Still owed
    Asha    170.00  400.00       0.00  170.00      400.00  spared
    Ravi    680.00  500.00     340.00  340.00      160.00
    Total   850.00  900.00     340.00  510.00      560.00

    """
  with_payday(small_and_large_can, feed_and_advance, () => {
    expect run_command("payout chart.csv milk.csv dues.csv --spare 200") == CommandResult { stdout }
  })
}

test "a spared farmer's statement shows that nothing was recovered" with scenarios {
  stdout = """
    Asha
    Date        Litres  Fat  SNF  Chart  Plus  Less   Rate  New Rs  Old Rs  Notes
    2027-01-02    5.00  4.0  8.7  34.00  0.00  0.00  34.00  170.00  170.00
    Total         5.00                                      170.00  170.00
    Recovered Rs 0.00 for Feed of 2026-12-20, leaving Rs 400.00.
    To pay Rs 170.00. Still owed Rs 400.00.

    Ravi
    Date        Litres  Fat  SNF  Chart  Plus  Less   Rate  New Rs  Old Rs  Notes
    2027-01-02   20.00  4.0  8.7  34.00  0.00  0.00  34.00  680.00  680.00
    Total        20.00                                      680.00  680.00
    Recovered Rs 340.00 for Advance of 2026-12-22, leaving Rs 160.00.
    To pay Rs 340.00. Still owed Rs 160.00.

    """
  with_payday(small_and_large_can, feed_and_advance, () => {
    expect run_command("statements chart.csv milk.csv --dues dues.csv --spare 200")
      == CommandResult { stdout }
  })
}

test "sparing goes by the whole period's earnings, and the dues are carried whole" with scenarios {
  register = """
    2027-01-02,Asha,3,4.0,30
    2027-01-02,Ravi,5,4.0,30
    2027-01-03,Meena,2,4.0,30
    2027-01-03,Ganesh,4,3.0,30
    2027-01-04,Ravi,5,4.0,30
    2027-01-05,Ganesh,1,4.0,30
    2027-01-09,Ravi,5,4.0,30
    2027-01-10,ASHA,2,4.0,30
    2027-01-11,Asha,30,4.0,30
    """
  rows = """
    2027-01-03,Asha,Advance,300
    2026-12-20,Asha,Feed,100
    2027-01-04,Ravi,Feed,400
    2026-12-22,Ravi,Vet,60
    2027-01-01,Ganesh,Feed,10
    2026-12-30,Om,Feed,75
    2027-01-12,Meena,Feed,40
    """
  stdout = """
    Farmer  Earned    Owed  Recovered  To pay  Still owed
    Asha    170.00  400.00       0.00  170.00      400.00  spared
    Ravi    510.00  460.00     255.00  255.00      205.00
    Meena    68.00    0.00       0.00   68.00        0.00
    Ganesh   34.00   10.00       0.00   34.00       10.00  no rate for 1 delivery, spared
    Om        0.00   75.00       0.00    0.00       75.00  no deliveries
    Total   782.00  945.00     255.00  527.00      690.00

    Left out 1 delivery after the period, the latest dated 2027-01-11.
    Left out 1 due after the period, the latest dated 2027-01-12.

    """
  carried = """
    date,farmer,item,amount
    2027-01-03,Asha,Advance,300.00
    2026-12-20,Asha,Feed,100.00
    2027-01-04,Ravi,Feed,205.00
    2027-01-01,Ganesh,Feed,10.00
    2026-12-30,Om,Feed,75.00
    2027-01-12,Meena,Feed,40.00

    """
  given = "chart.csv milk.csv dues.csv --from 2027-01-01 --to 2027-01-10 --spare 170"
  with_payday(register, rows, () => {
    expect run_command("payout {given}") == CommandResult { stdout }
    expect run_command("carry {given}") == CommandResult { stdout: carried }
  })
}

test "sparing goes by what's earned after the terms, whatever the share" with scenarios {
  stdout = """
    Farmer   Earned     Owed  Recovered  To pay  Still owed
    Asha     168.50   400.00       0.00  168.50      400.00  spared
    Ravi    1348.00  2000.00    1078.40  269.60      921.60
    Total   1516.50  2400.00    1078.40  438.10     1321.60

    """
  options = "--terms terms.csv --recover 80 --spare 168.50"
  register = "2027-01-02,Asha,5,4.0,30\n2027-01-02,Ravi,40,4.0,30\n"
  rows = "2026-12-20,Asha,Feed,400\n2026-12-22,Ravi,Advance,2000\n"
  with_payday(register, rows, () => {
    write_file("terms.csv", "{terms_header}Chilling,deduction,0.30,,\n")
    expect run_command("payout chart.csv milk.csv dues.csv {options}") == CommandResult { stdout }
  })
}

test "better milk that earns just over the spared amount isn't paid less" with scenarios {
  stdout = """
    Farmer  Earned    Owed  Recovered  To pay  Still owed
    Asha    192.00  400.00       0.00  192.00      400.00  spared
    Ravi    204.00  500.00       4.00  200.00      496.00
    Total   396.00  900.00       4.00  392.00      896.00

    """
  register = "2027-01-02,Asha,6,3.9,30\n2027-01-02,Ravi,6,4.0,30\n"
  with_payday(register, feed_and_advance, () => {
    expect run_command("payout chart.csv milk.csv dues.csv --spare 200") == CommandResult { stdout }
  })
}

test "a farmer whose milk earned nothing is only noted as spared with the option" with scenarios {
  (option, ending) = each(("", "1 delivery"), (" --spare 0", "1 delivery, spared"))
  register = "2027-01-02,Asha,5,3.0,30\n"
  with_payday(register, feed_and_advance, () => {
    expect run_command("payout chart.csv milk.csv dues.csv{option}").stdout.lines()[1]
      == "Asha      0.00  400.00       0.00    0.00      400.00  no rate for {ending}"
  })
}

test "a share of 0 doesn't change who's noted as spared" with scenarios {
  with_payday(small_and_large_can, feed_and_advance, () => {
    stdout = run_command("payout chart.csv milk.csv dues.csv --recover 0 --spare 200").stdout
    expect stdout.lines().map(line => line.ends_with("spared")) == [false, true, false, false]
  })
}
