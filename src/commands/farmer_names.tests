// How the commands match and print names. The rules themselves are tested in ../names.tests.
import server/scenarios { CommandResult, run_command, write_file }
import ../main { dues_commands, dues_header, milk_header, refusal, with_tool }

test "a name that's pasted from a phone is the same farmer as one that's typed" with scenarios {
  register = """
    2027-01-01,\u{202a}Asha Patil\u{202c},5,4,28
    2027-01-02,Asha Patil,5,4,28
    2027-01-03,Asha Patil\u{200e},5,4,28
    2027-01-04,Asha\u{a0}Patil,5,4,28
    """
  stdout = """
    Farmer      Litres  Old Rs  New Rs  Change
    Asha Patil   20.00  624.00  624.00    0.00
    Total        20.00  624.00  624.00    0.00

    """
  with_tool(() => {
    write_file("pasted.csv", "{milk_header}{register}")
    expect run_command("pay sample-chart.csv pasted.csv") == CommandResult { stdout }
  })
}

test "a name's apostrophe or final non-joiner doesn't split a farmer" with scenarios {
  register = """
    2027-01-01,ರಮೇಶ್,5,4.1,29.5
    2027-01-02,ರಮೇಶ್\u{200c},5,4.1,29.5
    2027-01-01,D'Souza,20,4.1,29.5
    2027-01-01,രാമന്\u{200d},20,4.1,29.5
    """
  rows = """
    2027-01-01,ರಮೇಶ್\u{200c},Feed,400
    2027-01-01,D’Souza,Feed,500
    2027-01-01,രാമന്,Feed,75
    """
  stdout = """
    date,farmer,item,amount
    2027-01-01,ರಮೇಶ್\u{200c},Feed,260.00
    2027-01-01,D’Souza,Feed,160.00
    2027-01-01,രാമന്,Feed,75.00

    """
  with_tool(() => {
    write_file("milk.csv", "{milk_header}{register}")
    write_file("dues.csv", "{dues_header}{rows}")
    expect run_command("carry sample-chart.csv milk.csv dues.csv --spare 200")
      == CommandResult { stdout }
  })
}

test "farmers whose names are lost or dittoed aren't paid or charged as one" with scenarios {
  (name, problem) =
    each(("??? ????", "must have a letter or a digit"), (" -Do- ", "must be a name, and not -do-"))

  // The second row is refused whether or not it's in the period.
  date = each("2026-01-01", "2027-01-01", "2027-02-01")
  days = "--from 2027-01-01 --to 2027-01-10"
  with_tool(() => {
    write_file("lost.csv", "{milk_header}2027-01-01,Asha,10,4.1,29.5\n{date},{name},10,4.1,29.5\n")
    expect run_command("pay sample-chart.csv lost.csv {days}")
      == refusal("lost.csv: farmer: {problem}, on line 3")

    write_file("dues.csv", "{dues_header}2027-01-01,Asha,Feed,100\n{date},{name},Vet,60\n")
    for command in dues_commands {
      expect run_command("{command} dues.csv {days}")
        == refusal("dues.csv: farmer: {problem}, on line 3")
    }
  })
}

test "a name can't control the terminal or add a line" with scenarios {
  with_tool(() => {
    write_file("odd.csv", "{milk_header}2027-01-01,A\x1b[2J\x0bB,1,4,28\n")
    command = each("pay", "statements")
    expect run_command("{command} sample-chart.csv odd.csv").stdout
      .contains("A\u{fffd}[2J\u{fffd}B")
  })
}
