// What `payout`, `carry` and `statements --dues` recover, and what they leave owing.
import server/scenarios { CommandResult, run_command, write_file }
import ../main { dues_header, milk_header, with_tool }

test "a payout keeps half of the earnings for dues, and lists those who only owe" with scenarios {
  rows = "2027-01-02,Ravi,Feed,50\n2027-01-03,asha,Advance,300\n2026-12-20,Asha,Feed,100\n"
  stdout = """
    Farmer  Earned    Owed  Recovered  To pay  Still owed
    Asha    340.00  400.00     170.00  170.00      230.00
    Ravi      0.00   50.00       0.00    0.00       50.00  no deliveries
    Total   340.00  450.00     170.00  170.00      280.00

    """
  with_tool(() => {
    write_file("one.csv", "{milk_header}2027-01-01,Asha,10,4.2,30\n")
    write_file("dues.csv", "{dues_header}{rows}")
    expect run_command("payout small-chart.csv one.csv dues.csv") == CommandResult { stdout }
  })
}

test "a payout has pay's notes, shows up a mistyped name, and leaves out later dues"
    with scenarios {
  rows = """
    2027-01-11,Om Pawar,Feed,75
    2026-12-28,ASHA  PATIL,Feed,1250
    2027-01-10,Ravi Jadhav,Vet,60
    2027-01-10,Ravi Jadhav,Vet,60
    2027-01-11,Meena Shinde,Advance,500
    2027-01-02,Ganesh Mor,Feed,80
    """
  stdout = """
    Farmer         Earned     Owed  Recovered   To pay  Still owed
    Asha Patil     445.85  1250.00     222.92   222.93     1027.08
    Ravi Jadhav    917.40   120.00     120.00   797.40        0.00
    Meena Shinde   297.31     0.00       0.00   297.31        0.00
    Ganesh More    228.80     0.00       0.00   228.80        0.00  no rate for 1 delivery
    Ganesh Mor       0.00    80.00       0.00     0.00       80.00  no deliveries
    Total         1889.36  1450.00     342.92  1546.44     1107.08

    Repaired cells add Rs 181.31 to the new total, on 3 deliveries. Run audit to see them.

    Left out 2 dues after the period, the latest dated 2027-01-11.

    """
  with_tool(() => {
    write_file("dues.csv", "{dues_header}{rows}")
    expect run_command(
      "payout sample-chart.csv sample-milk.csv dues.csv --terms sample-terms.csv --to 2027-01-10"
    ) == CommandResult { stdout }
  })
}

test "those who only owe are ordered and spelled by their first owed rows" with scenarios {
  rows = """
    2027-01-10,OM,Feed,1
    2027-01-09,ravi,Feed,2
    2027-01-08,Om,Feed,4
    1999-01-01,om,Feed,8
    """
  stdout = """
    Farmer  Earned   Owed  Recovered  To pay  Still owed
    ravi      0.00   2.00       0.00    0.00        2.00  no deliveries
    Om        0.00  12.00       0.00    0.00       12.00  no deliveries
    Total     0.00  14.00       0.00    0.00       14.00

    Left out 2 deliveries before the period, the earliest dated 2026-12-31.
    Left out 5 deliveries after the period, the latest dated 2027-01-21.
    Left out 1 due after the period, the latest dated 2027-01-10.

    """
  with_tool(() => {
    write_file("dues.csv", "{dues_header}{rows}")
    expect run_command(
      "payout small-chart.csv three-weeks-milk.csv dues.csv --from 2027-01-02 --to 2027-01-09"
    ) == CommandResult { stdout }
  })
}

test "what's carried from one payday is recovered on the next" with scenarios {
  carried = """
    date,farmer,item,amount
    2027-01-03,asha,Advance,230.00
    2027-01-10,Ravi,"Feed, 2 bags",9.13
    2027-01-10,Ravi,Vet,20.00
    2027-01-11,Ravi,Minerals,40.00
    2027-01-15,Om,Feed,75.00

    """
  stdout = """
    Farmer  Earned    Owed  Recovered  To pay  Still owed
    Asha    272.00  230.00     217.60   54.40       12.40
    Ravi    186.00   69.13      69.13  116.87        0.00
    Om        0.00   75.00       0.00    0.00       75.00  no deliveries
    Total   458.00  374.13     286.73  171.27       87.40

    Left out 4 deliveries before the period, the earliest dated 2026-12-31.
    Left out 1 delivery after the period, the latest dated 2027-01-21.

    """
  with_tool(() => {
    expect run_command(
      "carry small-chart.csv three-weeks-milk.csv three-weeks-dues.csv --from 2027-01-01 --to 2027-01-10"
    ) == CommandResult { stdout: carried }
    write_file("next.csv", carried)
    options = "--from 2027-01-11 --to 2027-01-20 --recover 80"
    expect run_command("payout small-chart.csv three-weeks-milk.csv next.csv {options}")
      == CommandResult { stdout }
  })
}

test "carry uses the terms and the share, and keeps its heading when all is cleared"
    with scenarios {
  command = "carry sample-chart.csv sample-milk.csv dues.csv --recover 100"
  with_tool(() => {
    write_file("dues.csv", "{dues_header}2027-01-01,Asha Patil,Feed,449.90")
    expect run_command("{command} --terms sample-terms.csv")
      == CommandResult { stdout: "{dues_header}2027-01-01,Asha Patil,Feed,4.05\n" }
    expect run_command(command) == CommandResult { stdout: dues_header }
  })
}

test "without --to, even a due that's dated in the future is recovered" with scenarios {
  with_tool(() => {
    write_file("one.csv", "{milk_header}2027-01-02,Asha,10,4.0,30\n")
    write_file("dues.csv", "{dues_header}2026-12-20,Asha,Feed,300\n2027-06-01,asha,Advance,40\n")
    expect run_command("carry small-chart.csv one.csv dues.csv --recover 100")
      == CommandResult { stdout: dues_header }
  })
}

test "with dues, a statement ends with what was recovered and what's left" with scenarios {
  stdout = """
    Asha
    Date        Litres  Fat    SNF  Chart  Plus  Less   Rate  New Rs  Old Rs  Notes
    2027-01-01   10.00  4.2  8.742  34.00  0.00  0.00  34.00  340.00  340.00
    Total        10.00                                        340.00  340.00
    Recovered Rs 100.00 for Feed of 2026-12-20, leaving Rs 0.00.
    Recovered Rs 70.00 for Advance of 2027-01-03, leaving Rs 230.00.
    To pay Rs 170.00. Still owed Rs 230.00.

    Ravi
    Date        Litres  Fat    SNF  Chart  Plus  Less   Rate  New Rs  Old Rs  Notes
    2027-01-10    5.25  3.5  8.595  31.00  0.00  0.00  31.00  162.75  162.75
    Total         5.25                                        162.75  162.75
    Recovered Rs 81.37 for Feed, 2 bags of 2027-01-10, leaving Rs 9.13.
    Recovered Rs 0.00 for Vet of 2027-01-10, leaving Rs 20.00.
    To pay Rs 81.38. Still owed Rs 29.13.

    Meena
    Date        Litres  Fat    SNF  Chart  Plus  Less   Rate  New Rs  Old Rs  Notes
    2027-01-10    4.00  4.2  8.242  33.00  0.00  0.00  33.00  132.00  132.00
    Total         4.00                                        132.00  132.00
    To pay Rs 132.00. Still owed Rs 0.00.

    """
  options = "--dues three-weeks-dues.csv --from 2027-01-01 --to 2027-01-10"
  with_tool(() => {
    expect run_command("statements small-chart.csv three-weeks-milk.csv {options}")
      == CommandResult { stdout }
  })
}

test "a farmer who only owes has no page" with scenarios {
  with_tool(() => {
    expect not run_command(
      "statements small-chart.csv three-weeks-milk.csv --dues three-weeks-dues.csv"
    ).stdout.contains("Om")
    expect run_command(
      "statements small-chart.csv three-weeks-milk.csv --dues three-weeks-dues.csv --from 2028-01-01"
    ) == CommandResult { stdout: "No deliveries.\n" }
  })
}

test "an item can't control the terminal or add a line to a statement" with scenarios {
  with_tool(() => {
    write_file("odd.csv", "{dues_header}2027-01-01,Asha,A\x1b[2J\x0bB,500\n")
    expect run_command(
      "statements small-chart.csv three-weeks-milk.csv --dues odd.csv --recover 10"
    ).stdout.contains("Rs 61.20 for A\u{fffd}[2J\u{fffd}B of 2027-01-01, leaving Rs 438.80.\n")
  })
}

test "a farmer who owes has no page for milk from before the period" with scenarios {
  with_tool(() => {
    write_file("one.csv", "{milk_header}2027-01-02,Asha,10,4.0,30\n")
    write_file("dues.csv", "{dues_header}2026-12-20,Asha,Feed,300\n")
    expect run_command("statements small-chart.csv one.csv --dues dues.csv --from 2027-01-03")
      == CommandResult { stdout: "No deliveries.\n" }
  })
}
