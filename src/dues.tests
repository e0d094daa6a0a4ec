const header = "date,farmer,item,amount\n"

test "dues are read as a spreadsheet saves them" {
  text = "\u{feff},,\r\nAmount, Item,Bill,FARMER,Date\r\n90.5,\u{a0}Feed\u{200b},7, ASHA  Patil,2027-01-01\r\n"
  [due] = read(text) else panic("there's one due")
  expect "{due.date}|{due.farmer}|{due.item}|{due.amount}" == "2027-01-01|ASHA  Patil|Feed|90.50"
  expect due.line == 3 and due.farmer_key == names.key("Asha Patil")
}

test "a repeated row is a second due" {
  expect read(header + "2027-01-10,Ravi,Vet,60\n".repeat(2)).map(due => due.line) == [2, 3]
}

test "a bad due is refused, with its column and line" {
  (row, column) = each(
    ("2027-02-30,A,Feed,1", "date"),
    (",A,Feed,1", "date"),
    ("2027-01-01,\u{200b},Feed,1", "farmer"),
    ("2027-01-01,A,,1", "item"),
    ("2027-01-01,A,\u{a0}\u{200d},1", "item"),
    ("2027-01-01,A,Feed,", "amount"),
    ("2027-01-01,A,Feed,0", "amount"),
    ("2027-01-01,A,Feed,-5", "amount"),
    ("2027-01-01,A,Feed,1.005", "amount"),
    ("2027-01-01,A,Feed,\"1,250\"", "amount"),
    ("2027-01-01,A,Feed,92233720368547758.08", "amount"),
  )
  _ = read("{header}{row}") catch csv.RecordError(e) {
    expect e.line == 2 and e.column == column
    return
  }

  panic("the row was accepted")
}

test "a missing column is refused, even with no dues" {
  expect read("date,farmer,amount\n") fails records.MissingColumn { name: "item" }
  expect read("") fails records.MissingColumn { name: "date" }
  expect read(header).is_empty()
}

test "ditto marks on two rows don't make a due vanish" {
  expect read("{header}2027-01-01,A,\",5\n2027-01-01,B,\",5") fails records.JoinedRows { line: 2 }
}

test "a cell is quoted only where CSV needs it" {
  rows =
    "2027-01-01,\"A\",=Feed,1\n2027-01-01,\"A, B\",\"6\"\" pipe\",0.5\n0001-01-01,A,\"x\ny\",1200"
  expect write(read("{header}{rows}")).lines() == [
    "date,farmer,item,amount",
    "2027-01-01,A,=Feed,1.00",
    `2027-01-01,"A, B","6"" pipe",0.50`,
    `0001-01-01,A,"x`,
    `y",1200.00`,
  ]
}

test "control characters are kept, so that a due stays with its farmer" {
  text = "{header}2027-01-01,Asha\tPatil,\"Feed\x1b\nbran\",5.00\n"
  expect write(read(text)) == text
  expect read(text)[0].farmer_key == names.key("Asha Patil")
}

fn reads_back(dues: [Due]) -> Bool {
  read(write(dues)).map(due => Due { ..due, line: 0 }) == dues.map(due => Due { ..due, line: 0 })
}

test "an item on two lines reads back, though it looks like two rows without its extra column" {
  dues = read("date,farmer,item,amount,bill\n2027-01-01,A,\"Feed, bran\nsalt, oil, rope\",5,17")
  expect write(dues) == "{header}2027-01-01,A,\"Feed, bran\nsalt, oil, rope\n\",5.00\n"
  expect reads_back(dues)
}

test "any mix of awkward characters reads back" {
  pieces = ["", "x", ",,,", "\"", "\n", "\r\n", "\r", "\t", "\u{feff}", "\u{200d}", "\x1b"]
  var spellings = List<Text>()
  for first in pieces {
    for second in pieces {
      spellings.push("{first}A{second}")
      for third in pieces { spellings.push("A{first}{second}{third}B") }
    }
  }

  for odd in spellings {
    for other in ["A", "A,,,B", "A\nB"] {
      expect reads_back([due_for(odd, other), due_for(other, odd)])
    }
  }
}

fn due_for(farmer: Str, item: Str) -> Due {
  Due {
    line: 0,
    date: time.Date { year: 2027, month: 1, day: 1 },
    farmer: names.tidied(farmer),
    farmer_key: names.key(farmer),
    item: names.tidied(item),
    amount: 1,
  }
}

test "any dues read back" (rows: List<Row>) {
  expect reads_back(rows.map(row => Due {
    ..due_for(row.farmer, row.item),
    date: row.date,
    amount: row.amount,
  }))
}
