// These tests run the real main on a simulated machine.
import server/scenarios { CommandResult, run_command, start_command, write_file }

const sample_chart: [u8] = embed "../sample/chart.csv"

fn with_tool(scene: fn()) {
  scenarios.run(main, autostart: false, files: [("chart.csv", sample_chart)], scene)
}

fn refusal(message: Str) -> CommandResult {
  CommandResult { exit_code: 2, stderr: "milk-chart: {message}\n" }
}

test "an audit lists each fault with its repair" with scenarios {
  stdout = """
    Fat  SNF  Fault      Rate  Repair  Because
    3.0  8.0  gap           -       -  no poorer milk has a rate
    3.8  8.7  reversal  32.30   32.70  fat 3.8, SNF 8.5 earns 32.70
    4.5  8.5  gap           -   35.20  fat 4.5, SNF 8.3 earns 35.20
    5.0  9.0  reversal  35.90   38.60  fat 5.0, SNF 8.7 earns 38.60

    2 reversals and 2 gaps. The smallest repair raises 3 cells.

    """
  with_tool(() => {
    expect run_command("audit chart.csv") == CommandResult { exit_code: 1, stdout }
  })
}

test "a repaired chart passes the audit" with scenarios {
  stdout = """
    fat/snf,8.0,8.3,8.5,8.7,9.0
    3.0,,28.60,29.20,29.80,30.70
    3.5,29.90,30.80,31.40,32.00,32.90
    3.8,31.20,32.10,32.70,32.70,34.20
    4.1,32.50,33.40,34.00,34.60,35.50
    4.5,34.30,35.20,35.20,36.40,37.30
    5.0,36.50,37.40,38.00,38.60,38.60
    6.0,40.90,41.80,42.40,43.00,43.90

    """
  with_tool(() => {
    expect run_command("repair chart.csv") == CommandResult { stdout }
    write_file("repaired.csv", stdout)
    again = run_command("audit repaired.csv")
    expect again.exit_code == 0
    expect again.stdout.ends_with("0 reversals and 1 gap. The smallest repair raises 0 cells.\n")
  })
}

test "equal rates aren't a reversal" with scenarios {
  with_tool(() => {
    write_file("flat.csv", ",8,9\n4,30,30\n5,30,30\n")
    expect run_command("audit flat.csv") == CommandResult { stdout: "No gaps or reversals.\n" }
  })
}

test "a chart that can't be read is refused, with the place" with scenarios {
  with_tool(() => {
    write_file("order.csv", ",8\n4,30\n3,29\n")
    write_file("quote.csv", ",8\n4,\"30\n")
    expect run_command("audit x") == refusal("x: no such file or folder")
    expect run_command("audit order.csv")
      == refusal("order.csv: line 3, column 1: each edge must be above the one before it")
    expect run_command("audit quote.csv") == refusal("quote.csv: a quote isn't closed, on line 2")
  })
}

test "output that's lost is reported" with scenarios {
  with_tool(() => {
    process = start_command("audit chart.csv")
    process.close_output()
    expect process.wait_for_exit(1m) == 3
  })
}
