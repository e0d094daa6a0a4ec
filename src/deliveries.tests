// These tests call the real Python module, unless they set its answer.

const header = "date,farmer,litres,fat,clr\n"

test "a register is read as a spreadsheet saves it" {
  text = "Farmer, Date,Shift,Litres,Fat,CLR\r\n,,,,,\r\n आशा ,2027-01-01,am,5.5,4,28\r\n"
  [delivery] = read(text) else panic("there's one delivery")
  expect delivery.farmer == "आशा" and "{delivery.date}" == "2027-01-01"
  expect delivery.milk == Milk { litres: 5.5, fat: 4, solids: 8.2 }
}

test "the estimate is the formula's exact value, across a lactometer's scale" {
  var samples = List<(Int, Int)>(), text = Text(header)
  for fat in 0..=1500 by 10 {
    for clr in 0..=4000 by 50 { samples.push((fat, clr)) }
  }

  for fat in 0..=1500 { samples.push((fat, 2001 + fat)) }
  for (fat, clr) in samples {
    text.add("2027-01-01,A,1,{Entry.units(fat)},{Entry.units(clr)}\n")
  }

  expect read(text).map(delivery => delivery.milk.solids.units)
    == samples.map(((fat, clr)) => 25 * clr + 21 * fat + 3600)
}

test "a float just under an edge is on that edge" {
  OldModule.estimate_solids.answer_next(:ok([8.499999999999998]))
  expect read("{header}2027-01-01,A,1,4,29.2")[0].milk.solids == 8.5
}

test "a value that's out of range is refused, with its column" {
  (row, column) = each(
    ("2027-02-30,A,1,4,28", "date"),
    ("2027-01-01, ,1,4,28", "farmer"),
    ("2027-01-01,\u{200b},1,4,28", "farmer"),
    ("2027-01-01,A,0,4,28", "litres"),
    ("2027-01-01,A,1.005,4,28", "litres"),
    ("2027-01-01,A,1,-0.01,28", "fat"),
    ("2027-01-01,A,1,80,28", "fat"),
    ("2027-01-01,A,1,101,28", "fat"),
    ("2027-01-01,A,1,,28", "fat"),
    ("2027-01-01,A,1,4,-1", "clr"),
    ("2027-01-01,A,1,4,1.028", "clr"),
    ("2027-01-01,A,1,4,379.2", "clr"),
    ("2027-01-01,A,1,4,400", "clr"),
    ("2027-01-01,A,1,4,90000000000000000", "clr"),
  )
  _ = read("{header}{row}") catch csv.RecordError(e) {
    expect e.line == 2 and e.column == column
    return
  }

  panic("the row was accepted")
}

// Readings within their limits only come to this if a center changes the estimate's constants.
test "milk that's more than all solids is refused" {
  OldModule.estimate_solids.answer_next(:ok([each(97.0, 101.2, 2.25e16)]))
  expect read("{header}2027-01-01,A,1,4,28") fails ImpossibleMilk { line: 2 }
}

test "fat and solids may come to exactly 100%, and no more" {
  OldModule.estimate_solids.answer_next(:ok([96.0]))
  expect read("{header}2027-01-01,A,1,4,28")[0].milk.solids == 96
  OldModule.estimate_solids.answer_next(:ok([96.0001]))
  expect read("{header}2027-01-01,A,1,4,28") fails ImpossibleMilk { line: 2 }
}

test "a blank row counts toward the line number" {
  expect read("{header},,,,\n2027-01-01,A,1,80,28") fails csv.RecordError { line: 3, .. }
  OldModule.estimate_solids.answer_next(:ok([97.0]))
  expect read("{header},,,,\n2027-01-01,A,1,4,28") fails ImpossibleMilk { line: 3 }
}

test "a missing column is refused, even with no deliveries" {
  expect read("date,farmer,litres,fat\n") fails records.MissingColumn { name: "clr" }
  expect read(header).is_empty()
}

// A register of one delivery, below a blank row, with an extra column at this place.
fn with_column(heading: Str, at: Size) -> Text {
  var headings: List<Text> = ["date", "farmer", "Litres", "fat", "clr"]
  var cells: List<Text> = ["2027-01-01", "A", "10", "4", "28"]
  headings.insert(at, heading)
  cells.insert(at, "8")
  ",,\n{headings.join(",")}\n{cells.join(",")}"
}

test "no column that says it has litres is passed over, however it's headed and wherever it is" {
  word = each("litres", "LITRES", "liTRes")
  heading =
    each("{word} pm", "Evening {word}", "{word}2", "milli{word}", "शाम ({word})", "{word}\u{a0}")
  _ = read(with_column(heading, each(0..=5))) catch e {
    expect "{e}".starts_with("line 2: ") and "{e}".contains(heading)
    return
  }

  panic("the register was accepted")
}

test "any other extra column is ignored" {
  heading = each("rate per litre", "liters", "lit res", "evening", "fat pm", "")
  expect read(with_column(heading, each(0..=5))) == read("{header}2027-01-01,A,10,4,28")
}

test "two shifts side by side are told to use rows, though no column is named just litres" {
  expect read("date,farmer,litres am,fat am,clr am,litres pm,fat pm,clr pm\n") fails ExtraLitres {
    line: 1,
    heading: "litres am",
  }
}

test "an extra column of litres is reported before a repeated column or a broken row" {
  rest = each(",fat\n", "\n2027-01-01,\"A\nB\",1,4,28,8", "\n2027-01-01,\"A")
  expect read("date,farmer,litres,fat,clr,litres pm{rest}") fails ExtraLitres { line: 1, .. }
}

test "an estimate that's missing or makes no sense isn't used" {
  OldModule.estimate_solids.answer_next(
    each(:ok([]), :ok([8.0, 8.0]), :ok([-1.0]), :ok([F64.nan()]), :malformed)
  )
  expect read("{header}2027-01-01,A,1,4,28") fails BadAnswer {}
}

test "a name is printed with its joiners, and nothing else that's invisible" {
  expect read("{header}2027-01-01,\u{202b} علی\u{200c}رضا\u{202c},1,4,28")[0].farmer
    == "علی\u{200c}رضا"
}
