import csv
import unicode
import ./chart_file
import ./records

fn payroll_for(rows: Str) -> Payroll {
  prices = chart_file.read(",8.0\n4.0,33.33\n5.0,30.00\n")
  gather(price_lines(prices, [], deliveries.read("date,farmer,litres,fat,clr\n{rows}")))
}

test "a statement adds up the paise of its deliveries, each of which was rounded" {
  payroll = payroll_for("2027-01-01,A,0.5,4,28\n".repeat(2))
  expect payroll.statements[0].totals == Totals { litres: 1, old_amount: 33.32, new_amount: 33.34 }
}

test "only the new payment uses the repaired chart" {
  expect payroll_for("2027-01-01,A,10,5.5,28").totals
    == Totals { litres: 10, old_amount: 300.00, new_amount: 333.30 }
}

test "a farmer has one statement, however the name's letters are cased" {
  payroll = payroll_for("2027-01-02,Ravi,1,4,28\n2027-01-01,Asha,2,4,28\n2027-01-01, RAVI,4,3,28")
  expect payroll.statements.map(statement => "{statement.farmer()} {statement.totals.litres}")
    == ["Ravi 5.00", "Asha 2.00"]
}

fn statement_count(first: Str, second: Str) -> Int {
  payroll_for("2027-01-01,{first},1,4,28\n2027-01-01,{second},1,4,28").statements.size
}

test "spaces around a name don't split a farmer, even if they can't be seen" {
  space = each("\t", "\u{a0}", "\u{200b}", "\u{2060}", "\u{feff}", " \u{200b} ")
  name = each("Asha", "आशा")
  expect statement_count(name, "{space}{name}{space}") == 1
}

fn chars_where(is_wanted: fn(Char) -> Bool) -> List<Char> {
  var found = List<Char>()
  for code in 0..=0x10ffff {
    if Char.of(u32(code)) is some(c) and is_wanted(c) { found.push(c) }
  }

  found
}

fn farmer_count(names: [Text]) -> Int {
  payroll_for(names.map(name => "2027-01-01,\"{name}\",1,4,28\n").join("")).statements.size
}

test "no invisible character splits a farmer, wherever it is in the name" {
  name = each("Asha Patil", "Jose\u{301}", "राजू मोरे")
  var spellings: List<Text> = [name]
  for invisible in chars_where(c => unicode.is_default_ignorable(c)) {
    spellings.push("{name}{invisible}")
    for (at, _) in unicode.char_indices(name) {
      spellings.push("{name[..at]}{invisible}{name[at..]}")
    }
  }

  expect farmer_count(spellings) == 1
}

test "no kind or number of spaces between its words splits a farmer" {
  (first, last) = each(("Asha", "Patil"), ("राजू", "मोरे"))
  spaces = chars_where(c => c.is_space() and c is not '\n' | '\r')
  gaps = spaces.flat_map(space => ["{space}", " {space}", "{space}\u{200d}{space}"])
  expect farmer_count(gaps.map(gap => "{first}{gap}{last}")) == 1
}

test "a name with nothing to see is refused" {
  for unseen in chars_where(c => c.is_space() or unicode.is_default_ignorable(c)) {
    if unseen is '\n' | '\r' {
      expect farmer_count(["{unseen}"]) fails records.LineBreak { line: 2 }
    } else {
      expect farmer_count(["{unseen}"]) fails csv.RecordError { line: 2, .. }
    }
  }
}

test "no letter, sign or digit is ignored, so that two farmers are paid as one" {
  marks = chars_where(c => c is '0'..='9' | 'a'..='z' | '.' | '\u{900}'..='\u{97f}')
  expect farmer_count(["राम"] + marks.map(mark => "राम{mark}")) == marks.size + 1
}

test "a joiner beside a virama changes the spelling, and so the farmer" {
  (before, after) = each(("दर्", "या"), ("র", "\u{09cd}যাম"))
  expect farmer_count(["", "\u{200c}", "\u{200d}"].map(joiner => "{before}{joiner}{after}")) == 3
}

test "at the end of a word only U+200D does, and the name is printed as it was first written" {
  rows = ["\u{200c}", "", "\u{200d}"].map(joiner => "2027-01-01,രാമന്{joiner},1,4,28\n").join("")
  expect payroll_for(rows).statements.map(each => "{each.farmer()} {each.totals.litres}")
    == ["രാമന്\u{200c} 2.00", "രാമന്\u{200d} 1.00"]
}

test "farmers whose names differ are never paid as one" {
  (first, second) =
    each(("Asha 1", "Asha 2"), ("Asha", "Asha Patil"), ("राम", "रमा"), ("राम", "रामू"))
  expect statement_count(first, second) == 2
}

test "the center's totals are those of all its farmers" {
  payroll = payroll_for("2027-01-01,A,10,5.5,28\n2027-01-01,B,0.5,4,28\n2027-01-02,A,2,3,28")
  expect payroll.statements.map(statement => statement.totals) == [
    Totals { litres: 12, old_amount: 300.00, new_amount: 333.30 },
    Totals { litres: 0.5, old_amount: 16.66, new_amount: 16.67 },
  ]
  expect payroll.totals == Totals { litres: 12.5, old_amount: 316.66, new_amount: 349.97 }
}

test "the center's total is refused if it's too large to hold, though each farmer's fits" {
  // One case overflows the amounts, and the other only the litres, of milk that has no rate.
  milk = each("2000000000000000,4,28", "90000000000000000,3,28")
  expect payroll_for("2027-01-01,A,{milk}") succeeds
  expect payroll_for("2027-01-01,A,{milk}\n2027-01-01,B,{milk}") fails TooLarge {}
}

test "a total that's too large to hold is refused" {
  expect payroll_for("2027-01-01,A,2000000000000000,4,28\n".repeat(2)) fails TooLarge {}
}
