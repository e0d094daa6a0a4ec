const header = "date,farmer,item,amount\n"

test "dues are read as a spreadsheet saves them" {
  text = "\u{feff},,\r\nAmount, Item,Bill,FARMER,Date\r\n90.5,\u{a0}Feed\u{200b},7, ASHA  Patil,2027-01-01\r\n"
  [due] = read(text) else panic("there's one due")
  expect "{due.date}|{due.farmer}|{due.item}|{due.amount}" == "2027-01-01|ASHA  Patil|Feed|90.50"
  expect due.line == 3 and due.farmer_key == names.key("Asha Patil")
}

test "a repeated row is a second due" {
  expect read(header + "2027-01-10,Ravi,Vet,60\n".repeat(2)).map(due => due.line) == [2, 3]
}

test "a bad due is refused, with its column and line" {
  (row, column) = each(
    ("2027-02-30,A,Feed,1", "date"),
    (",A,Feed,1", "date"),
    ("2027-01-01,\u{200b},Feed,1", "farmer"),
    ("2027-01-01,A,,1", "item"),
    ("2027-01-01,A,\u{a0}\u{200d},1", "item"),
    ("2027-01-01,A,Feed,", "amount"),
    ("2027-01-01,A,Feed,0", "amount"),
    ("2027-01-01,A,Feed,-5", "amount"),
    ("2027-01-01,A,Feed,1.005", "amount"),
    ("2027-01-01,A,Feed,\"1,250\"", "amount"),
    ("2027-01-01,A,Feed,92233720368547758.08", "amount"),
  )
  _ = read("{header}{row}") catch csv.RecordError(e) {
    expect e.line == 2 and e.column == column
    return
  }

  panic("the row was accepted")
}

test "a missing column is refused, even with no dues" {
  expect read("date,farmer,amount\n") fails records.MissingColumn { name: "item" }
  expect read("") fails records.MissingColumn { name: "date" }
  expect read(header).is_empty()
}

test "ditto marks on two rows don't make a due vanish" {
  expect read("{header}2027-01-01,A,\",5\n2027-01-01,B,\",5") fails records.LineBreak { line: 2 }
}

test "a cell is quoted only where CSV needs it" {
  rows =
    "2027-01-01,\"A\",=Feed,1\n2027-01-01,\"A, B\",\"6\"\" pipe\",0.5\n0001-01-01,A,\"x\ty\",1200"
  expect write(read("{header}{rows}")).lines() == [
    "date,farmer,item,amount",
    "2027-01-01,A,=Feed,1.00",
    `2027-01-01,"A, B","6"" pipe",0.50`,
    "0001-01-01,A,x\ty,1200.00",
  ]
}

test "control characters are kept, so that a due stays with its farmer" {
  text = "{header}2027-01-01,Asha\tPatil,Feed\x1b\x0b\u{85}\u{2028}bran,5.00\n"
  expect write(read(text)) == text
  expect read(text)[0].farmer_key == names.key("Asha Patil")
}

// A file with this row is refused if it has a line break. Otherwise its due can be carried.
fn check_carrying(date: time.Date, farmer: Str, item: Str, amount: Amount) {
  var text = Text(header)
  csv.add_exact_row(edit text, ["{date}", farmer, item, "{amount}"], ',', :crlf)
  if (farmer + item).chars.any(c => c is '\n' | '\r') {
    expect read(text) fails records.LineBreak { line: 2 }
    return
  }

  due = Due {
    line: 2,
    date,
    farmer: names.printed(farmer),
    farmer_key: names.key(farmer),
    item: names.printed(item),
    amount,
  }

  expect read(text) == [due]
  expect read(write([due, due])) == [due, Due { ..due, line: 3 }]
}

const new_year = time.Date { year: 2027, month: 1, day: 1 }

test "an item on two lines is refused, even as carry used to write it" {
  expect read(
    "{header}2027-01-01,A,\"Feed, bran\nsalt, oil, rope\n\",5.00\n"
  ) fails records.LineBreak { line: 2 }
}

test "any mix of awkward characters is refused or reads back" {
  pieces = ["", "x", ",,,", "\"", "\n", "\r\n", "\r", "\t", "\u{feff}", "\u{200d}", "\x1b"]
  var spellings = List<Text>()
  for first in pieces {
    for second in pieces {
      spellings.push("{first}A{second}")
      for third in pieces { spellings.push("A{first}{second}{third}B") }
    }
  }

  for odd in spellings {
    for other in ["A", "A,,,B", "A\nB"] {
      check_carrying(new_year, odd, other, 1)
      check_carrying(new_year, other, odd, 1)
    }
  }
}

test "any dues are refused or read back" (rows: List<Row>) {
  for row in rows { check_carrying(row.date, row.farmer, row.item, row.amount) }
}
