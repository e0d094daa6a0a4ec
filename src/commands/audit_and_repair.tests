// Auditing a chart, repairing it, and paying from a saved repair.
import server/scenarios { CommandResult, run_command, write_file }
import ../main { with_tool }

test "an audit lists each fault with its repair" with scenarios {
  stdout = """
    Fat  SNF  Fault      Rate  Repair  Because
    3.0  8.0  gap           -       -  no poorer milk has a rate
    3.8  8.7  reversal  32.30   32.70  fat 3.8, SNF 8.5 earns 32.70
    4.5  8.5  gap           -   35.20  fat 4.5, SNF 8.3 earns 35.20
    5.0  9.0  reversal  35.90   38.60  fat 5.0, SNF 8.7 earns 38.60

    2 reversals and 2 gaps. The smallest repair raises 3 cells.

    """
  with_tool(() => {
    expect run_command("audit sample-chart.csv") == CommandResult { exit_code: 1, stdout }
  })
}

test "equal rates aren't a reversal" with scenarios {
  with_tool(() => {
    write_file("flat.csv", ",8,9\n4,30,30\n5,30,30\n")
    expect run_command("audit flat.csv") == CommandResult { stdout: "No gaps or reversals.\n" }
  })
}

test "a repaired chart passes the audit" with scenarios {
  stdout = """
    fat/snf,8.0,8.3,8.5,8.7,9.0
    3.0,,28.60,29.20,29.80,30.70
    3.5,29.90,30.80,31.40,32.00,32.90
    3.8,31.20,32.10,32.70,32.70,34.20
    4.1,32.50,33.40,34.00,34.60,35.50
    4.5,34.30,35.20,35.20,36.40,37.30
    5.0,36.50,37.40,38.00,38.60,38.60
    6.0,40.90,41.80,42.40,43.00,43.90

    """
  with_tool(() => {
    expect run_command("repair sample-chart.csv") == CommandResult { stdout }
    write_file("repaired.csv", stdout)
    again = run_command("audit repaired.csv")
    expect again.exit_code == 0
    expect again.stdout.ends_with("0 reversals and 1 gap. The smallest repair raises 0 cells.\n")
  })
}

test "a saved repair pays the same new amounts, and needs no more repair" with scenarios {
  stdout = """
    Farmer        Litres   Old Rs   New Rs  Change
    Asha Patil     13.50   441.45   445.85   +4.40
    Ravi Jadhav    22.00   902.00   917.40  +15.40
    Meena Shinde    8.75   296.75   297.31   +0.56
    Ganesh More    15.50   239.20   228.80  -10.40  no rate for 1 delivery
    Total          59.75  1879.40  1889.36   +9.96

    """
  with_tool(() => {
    saved = run_command("repair sample-chart.csv").stdout
    write_file("saved.csv", saved)
    expect run_command("pay saved.csv sample-milk.csv --terms sample-terms.csv")
      == CommandResult { stdout }
    expect run_command("repair saved.csv") == CommandResult { stdout: saved }
  })
}

test "a corner of two lines is only a label, and a fine edge survives a repair" with scenarios {
  after_corner = ",8,8.5,9\n3.5,,31,32\n4,30,,31.99\n4.125,29.5,33,33\n"
  faults = """
      Fat  SNF  Fault      Rate  Repair  Because
      3.5  8.0  gap           -       -  no poorer milk has a rate
      4.0  8.5  gap           -   31.00  fat 3.5, SNF 8.5 earns 31.00
      4.0  9.0  reversal  31.99   32.00  fat 3.5, SNF 9.0 earns 32.00
    4.125  8.0  reversal  29.50   30.00  fat 4.0, SNF 8.0 earns 30.00

    2 reversals and 2 gaps. The smallest repair raises 3 cells.

    """
  repaired = """
    fat/snf,8.0,8.5,9.0
    3.5,,31.00,32.00
    4.0,30.00,31.00,32.00
    4.125,30.00,33.00,33.00

    """
  with_tool(() => {
    write_file("chart.csv", each("fat/snf", "\"SNF across\nfat down\"") + after_corner)
    expect run_command("audit chart.csv") == CommandResult { exit_code: 1, stdout: faults }
    expect run_command("repair chart.csv") == CommandResult { stdout: repaired }
  })
}

test "a gap that can't be repaired is listed, but passes the audit" with scenarios {
  prices = """
    fat/snf,8.0,8.5,9.0
    3.5,,31.00,32.00
    4.0,30.00,31.00,32.00
    4.125,30.00,33.00,33.00
    """
  stdout = """
    Fat  SNF  Fault  Rate  Repair  Because
    3.5  8.0  gap       -       -  no poorer milk has a rate

    0 reversals and 1 gap. The smallest repair raises 0 cells.

    """
  with_tool(() => {
    write_file("chart.csv", prices)
    expect run_command("audit chart.csv") == CommandResult { stdout }
  })
}
