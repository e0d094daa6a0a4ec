// What `pay` and `statements` print, and the line about repaired cells.
import server/scenarios { CommandResult, run_command, write_file }
import ../main { milk_header, sample_chart, terms_header, with_tool }

test "each farmer's two payments are printed" with scenarios {
  stdout = """
    Farmer        Litres   Old Rs   New Rs   Change
    Asha Patil     13.50   438.64   445.85    +7.21
    Ravi Jadhav    22.00   875.00   917.40   +42.40
    Meena Shinde    8.75   147.15   297.31  +150.16
    Ganesh More    15.50   239.20   228.80   -10.40  no rate for 1 delivery
    Total          59.75  1699.99  1889.36  +189.37

    Repaired cells add Rs 181.31 to the new total, on 3 deliveries. Run audit to see them.

    """
  with_tool(() => {
    expect run_command("pay sample-chart.csv sample-milk.csv --terms sample-terms.csv")
      == CommandResult { stdout }
  })
}

test "an empty register comes to nothing" with scenarios {
  stdout = "Farmer  Litres  Old Rs  New Rs  Change\nTotal     0.00    0.00    0.00    0.00\n"
  with_tool(() => {
    write_file("empty.csv", milk_header)
    expect run_command("pay sample-chart.csv empty.csv") == CommandResult { stdout }
    expect run_command("statements sample-chart.csv empty.csv").stdout == "No deliveries.\n"
  })
}

test "a slip in the chart isn't paid for without a word" with scenarios {
  stdout = """
    Farmer        Litres   Old Rs    New Rs     Change
    Asha Patil     13.50   438.64   3861.00   +3422.36
    Ravi Jadhav    22.00   875.00   6292.00   +5417.00
    Meena Shinde    8.75   147.15   2502.50   +2355.35
    Ganesh More    15.50   239.20    239.20       0.00  no rate for 1 delivery
    Total          59.75  1699.99  12894.70  +11194.71

    Repaired cells add Rs 11186.25 to the new total, on 6 deliveries. Run audit to see them.

    """
  with_tool(() => {
    write_file("slip.csv", sample_chart.replace("28.60", "286.0"))
    expect run_command("pay slip.csv sample-milk.csv") == CommandResult { stdout }
  })
}

test "a repaired cell is pointed out even if deductions take all that it adds" with scenarios {
  stdout = """
    Farmer  Litres  Old Rs  New Rs   Change
    Asha      7.00  226.09    0.00  -226.09
    Total     7.00  226.09    0.00  -226.09

    Repaired cells add Rs 0.00 to the new total, on 1 delivery. Run audit to see them.

    """
  with_tool(() => {
    write_file("sour.csv", "{terms_header}Sour milk,deduction,40,,\n")
    write_file("one.csv", "{milk_header}2027-01-01,Asha,7,3.9,30.5\n")
    expect run_command("pay sample-chart.csv one.csv --terms sour.csv") == CommandResult { stdout }
  })
}

test "a gap that's filled with a rate of 0 is a repaired cell" with scenarios {
  with_tool(() => {
    write_file("zero.csv", ",8\n3,0\n4,\n")
    write_file("one.csv", "{milk_header}2027-01-01,Asha,2,4,28\n")
    expect run_command("pay zero.csv one.csv").stdout.contains("Rs 0.00 to the new total, on 1 ")
  })
}

test "a statement shows how each delivery was priced" with scenarios {
  register = """
    2027-01-01,Asha,6.5,4.1,29.5
    2027-01-01,Ganesh,7.5,2.8,26
    2027-01-02,asha,4.25,4.5,29
    """
  stdout = """
    Asha
    Date        Litres  Fat    SNF  Chart  Plus  Less   Rate  New Rs  Old Rs  Notes
    2027-01-01    6.50  4.1  8.596  34.00  0.00  0.30  33.70  219.05  212.55  old lookup missed the band, Chilling
    2027-01-02    4.25  4.5  8.555  35.20  0.75  0.30  35.65  151.51    0.00  repaired cell, Chilling, Rich milk
    Total        10.75                                        370.56  212.55

    Ganesh
    Date        Litres  Fat    SNF  Chart  Plus  Less  Rate  New Rs  Old Rs  Notes
    2027-01-01    7.50  2.8  7.448      -  0.00  0.00  0.00    0.00    0.00  no rate for this milk
    Total         7.50                                         0.00    0.00

    """
  with_tool(() => {
    write_file("few.csv", "{milk_header}{register}")
    expect run_command("statements sample-chart.csv few.csv --terms sample-terms.csv")
      == CommandResult { stdout }
  })
}

test "a row adds up by hand when its deductions are cut short" with scenarios {
  center_terms = "{terms_header}Fine,deduction,50,snf,8.5\nCan,incentive,1,,\n"
  stdout = """
    Asha
    Date        Litres  Fat  SNF  Chart  Plus   Less  Rate  New Rs  Old Rs  Notes
    2027-01-01    2.00  4.0  8.2  31.20  1.00  32.20  0.00    0.00   62.40  Fine, Can
    Total         2.00                                        0.00   62.40

    """
  with_tool(() => {
    write_file("fine.csv", center_terms)
    write_file("one.csv", "{milk_header}2027-01-01,Asha,2,4,28\n")
    expect run_command("statements sample-chart.csv one.csv --terms fine.csv")
      == CommandResult { stdout }
  })
}

test "one delivery's deductions take nothing from another's" with scenarios {
  register = "2027-01-01,Asha,2,4.0,28\n2027-01-01,Asha,0.5,4.0,30\n2027-01-02,Asha,3,3.4,30\n"
  stdout = """
    Asha
    Date        Litres  Fat    SNF  Chart  Plus   Less   Rate  New Rs  Old Rs  Notes
    2027-01-01    2.00  4.0    8.2  32.00  0.25  32.25   0.00    0.00   64.00  Watered, Can
    2027-01-01    0.50  4.0    8.7  34.00  0.25   0.00  34.25   17.13   17.00  Can
    2027-01-02    3.00  3.4  8.574      -  0.00   0.00   0.00    0.00    0.00  no rate for this milk
    Total         5.50                                          17.13   81.00

    """
  with_tool(() => {
    write_file("chart.csv", "fat/snf,8.0,8.5\n3.5,30.00,32.00\n4.0,32.00,34.00\n")
    write_file("milk.csv", milk_header + register)
    write_file("terms.csv", "{terms_header}Watered,deduction,50,snf,8.5\nCan,incentive,0.25,,\n")
    expect run_command("statements chart.csv milk.csv --terms terms.csv")
      == CommandResult { stdout }
  })
}
