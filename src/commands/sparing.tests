// How --spare protects the smallest earners.
import server/scenarios { CommandResult, run_command, write_file }
import ../main { dues_header, milk_header, terms_header, with_tool }

// Runs a scene with these rows in milk.csv and dues.csv. By its chart.csv, a litre at CLR 30 earns
// Rs 34 from fat 4.0, Rs 32 from fat 3.5, and nothing below that.
fn with_payday(milk_rows: Str, dues_rows: Str, scene: fn()) {
  with_tool(() => {
    write_file("chart.csv", "fat/snf,8.0,8.5\n3.5,30.00,32.00\n4.0,32.00,34.00\n")
    write_file("milk.csv", milk_header + milk_rows)
    write_file("dues.csv", dues_header + dues_rows)
    scene()
  })
}

// Asha earns Rs 170, and Ravi Rs 680.
const small_and_large_can = "2027-01-02,Asha,5,4.0,30\n2027-01-02,Ravi,20,4.0,30\n"
const feed_and_advance = "2026-12-20,Asha,Feed,400\n2026-12-22,Ravi,Advance,500\n"

test "a small earner is spared, and the others go on repaying" with scenarios {
  stdout = """
    Farmer  Earned    Owed  Recovered  To pay  Still owed
    Asha    170.00  400.00       0.00  170.00      400.00  spared
    Ravi    680.00  500.00     340.00  340.00      160.00
    Total   850.00  900.00     340.00  510.00      560.00

    """
  with_payday(small_and_large_can, feed_and_advance, () => {
    expect run_command("payout chart.csv milk.csv dues.csv --spare 200") == CommandResult { stdout }
  })
}

test "a spared farmer's statement shows that nothing was recovered" with scenarios {
  stdout = """
    Asha
    Date        Litres  Fat  SNF  Chart  Plus  Less   Rate  New Rs  Old Rs  Notes
    2027-01-02    5.00  4.0  8.7  34.00  0.00  0.00  34.00  170.00  170.00
    Total         5.00                                      170.00  170.00
    Recovered Rs 0.00 for Feed of 2026-12-20, leaving Rs 400.00.
    To pay Rs 170.00. Still owed Rs 400.00.

    Ravi
    Date        Litres  Fat  SNF  Chart  Plus  Less   Rate  New Rs  Old Rs  Notes
    2027-01-02   20.00  4.0  8.7  34.00  0.00  0.00  34.00  680.00  680.00
    Total        20.00                                      680.00  680.00
    Recovered Rs 340.00 for Advance of 2026-12-22, leaving Rs 160.00.
    To pay Rs 340.00. Still owed Rs 160.00.

    """
  with_payday(small_and_large_can, feed_and_advance, () => {
    expect run_command("statements chart.csv milk.csv --dues dues.csv --spare 200")
      == CommandResult { stdout }
  })
}

test "sparing goes by the whole period's earnings, and the dues are carried whole" with scenarios {
  register = """
    2027-01-02,Asha,3,4.0,30
    2027-01-02,Ravi,5,4.0,30
    2027-01-03,Meena,2,4.0,30
    2027-01-03,Ganesh,4,3.0,30
    2027-01-04,Ravi,5,4.0,30
    2027-01-05,Ganesh,1,4.0,30
    2027-01-09,Ravi,5,4.0,30
    2027-01-10,ASHA,2,4.0,30
    2027-01-11,Asha,30,4.0,30
    """
  rows = """
    2027-01-03,Asha,Advance,300
    2026-12-20,Asha,Feed,100
    2027-01-04,Ravi,Feed,400
    2026-12-22,Ravi,Vet,60
    2027-01-01,Ganesh,Feed,10
    2026-12-30,Om,Feed,75
    2027-01-12,Meena,Feed,40
    """
  stdout = """
    Farmer  Earned    Owed  Recovered  To pay  Still owed
    Asha    170.00  400.00       0.00  170.00      400.00  spared
    Ravi    510.00  460.00     255.00  255.00      205.00
    Meena    68.00    0.00       0.00   68.00        0.00
    Ganesh   34.00   10.00       0.00   34.00       10.00  no rate for 1 delivery, spared
    Om        0.00   75.00       0.00    0.00       75.00  no deliveries
    Total   782.00  945.00     255.00  527.00      690.00

    Left out 1 delivery after the period, the latest dated 2027-01-11.
    Left out 1 due after the period, the latest dated 2027-01-12.

    """
  carried = """
    date,farmer,item,amount
    2027-01-03,Asha,Advance,300.00
    2026-12-20,Asha,Feed,100.00
    2027-01-04,Ravi,Feed,205.00
    2027-01-01,Ganesh,Feed,10.00
    2026-12-30,Om,Feed,75.00
    2027-01-12,Meena,Feed,40.00

    """
  given = "chart.csv milk.csv dues.csv --from 2027-01-01 --to 2027-01-10 --spare 170"
  with_payday(register, rows, () => {
    expect run_command("payout {given}") == CommandResult { stdout }
    expect run_command("carry {given}") == CommandResult { stdout: carried }
  })
}

test "sparing goes by what's earned after the terms, whatever the share" with scenarios {
  stdout = """
    Farmer   Earned     Owed  Recovered  To pay  Still owed
    Asha     168.50   400.00       0.00  168.50      400.00  spared
    Ravi    1348.00  2000.00    1078.40  269.60      921.60
    Total   1516.50  2400.00    1078.40  438.10     1321.60

    """
  options = "--terms terms.csv --recover 80 --spare 168.50"
  register = "2027-01-02,Asha,5,4.0,30\n2027-01-02,Ravi,40,4.0,30\n"
  rows = "2026-12-20,Asha,Feed,400\n2026-12-22,Ravi,Advance,2000\n"
  with_payday(register, rows, () => {
    write_file("terms.csv", "{terms_header}Chilling,deduction,0.30,,\n")
    expect run_command("payout chart.csv milk.csv dues.csv {options}") == CommandResult { stdout }
  })
}

test "better milk that earns just over the spared amount isn't paid less" with scenarios {
  stdout = """
    Farmer  Earned    Owed  Recovered  To pay  Still owed
    Asha    192.00  400.00       0.00  192.00      400.00  spared
    Ravi    204.00  500.00       4.00  200.00      496.00
    Total   396.00  900.00       4.00  392.00      896.00

    """
  register = "2027-01-02,Asha,6,3.9,30\n2027-01-02,Ravi,6,4.0,30\n"
  with_payday(register, feed_and_advance, () => {
    expect run_command("payout chart.csv milk.csv dues.csv --spare 200") == CommandResult { stdout }
  })
}

test "with equal dues, a farmer repays nothing, the excess or the whole share" with scenarios {
  register = "2027-01-02,Asha,6,3.9,30\n2027-01-02,Ravi,6,4.0,30\n2027-01-02,Meena,12,4.0,30\n"
  rows = "2026-12-20,Asha,Feed,400\n2026-12-20,Ravi,Feed,400\n2026-12-20,Meena,Feed,400\n"
  stdout = """
    Farmer  Earned     Owed  Recovered  To pay  Still owed
    Asha    192.00   400.00       0.00  192.00      400.00  spared
    Ravi    204.00   400.00       4.00  200.00      396.00
    Meena   408.00   400.00     204.00  204.00      196.00
    Total   804.00  1200.00     208.00  596.00      992.00

    """
  with_payday(register, rows, () => {
    expect run_command("payout chart.csv milk.csv dues.csv --spare 200") == CommandResult { stdout }
  })
}

test "a farmer whose milk earned nothing is only noted as spared with the option" with scenarios {
  (option, ending) = each(("", "1 delivery"), (" --spare 0", "1 delivery, spared"))
  register = "2027-01-02,Asha,5,3.0,30\n"
  with_payday(register, feed_and_advance, () => {
    expect run_command("payout chart.csv milk.csv dues.csv{option}").stdout.lines()[1]
      == "Asha      0.00  400.00       0.00    0.00      400.00  no rate for {ending}"
  })
}

test "a share of 0 doesn't change who's noted as spared" with scenarios {
  with_payday(small_and_large_can, feed_and_advance, () => {
    stdout = run_command("payout chart.csv milk.csv dues.csv --recover 0 --spare 200").stdout
    expect stdout.lines().map(line => line.ends_with("spared")) == [false, true, false, false]
  })
}
