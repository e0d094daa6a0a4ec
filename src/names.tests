// Names are tried through both of the files that have farmers, since those have to agree.
import csv
import ./deliveries
import ./dues
import ./terms

fn in_deliveries(spellings: [Text]) -> List<Text> {
  rows = spellings.map(name => "2027-01-01,{quoted(name)},1,4,28\n").join("")
  deliveries.read("date,farmer,litres,fat,clr\n{rows}").map(delivery => delivery.farmer_key)
}

fn in_dues(spellings: [Text]) -> List<Text> {
  rows = spellings.map(name => "2027-01-01,{quoted(name)},Feed,1\n").join("")
  dues.read("date,farmer,item,amount\n{rows}").map(due => due.farmer_key)
}

fn quoted(cell: Str) -> Text { "\"{cell.replace("\"", "\"\"")}\"" }

fn expect_refused(name: Str) {
  expect in_deliveries([name]) fails csv.RecordError { line: 2, column: "farmer", .. }
  expect in_dues([name]) fails csv.RecordError { line: 2, column: "farmer", .. }
}

// This leaves out line breaks, which no cell may have.
fn chars_in(categories: [Str]) -> List<Char> {
  var found = List<Char>()
  for category in categories {
    ranges = unicode.category_ranges(category) else panic("it's a category")
    for range in ranges.chunks(2) {
      for code in range[0]..=range[1] {
        if Char.of(u32(code)) is some(c) and c is not '\n' | '\r' { found.push(c) }
      }
    }
  }

  found
}

test "no sign, mark or symbol makes a farmer's name" {
  for c in chars_in(["P", "S", "M", "Z", "Nl", "No", "Cc", "Cf"]) { expect_refused("?{c} {c}") }
}

// A name is printed without them, so carry would write a due that doesn't read back.
test "nor does a letter that can't be seen" {
  fillers = chars_in(["L", "Nd"]).filter(c => unicode.is_default_ignorable(c))
  expect not fillers.is_empty()
  for c in fillers { expect_refused("???{c}") }
}

test "one letter or digit of any script is enough" {
  seen = chars_in(["L", "Nd"]).filter(c => not unicode.is_default_ignorable(c))
  spellings = seen.map(c => "?{c}")
  expect in_deliveries(spellings) == in_dues(spellings)
}

test "-do- is refused however it's typed" {
  (d, o) = (each("d", "D"), each("o", "O"))
  space = each("", " ", "\u{a0}")
  unseen = each("", "\u{200b}", "\u{200c}", "\u{200d}", "\u{202a}")
  expect_refused(["", "{space}-", d, o, "-{space}", ""].join(unseen))
}

test "other ditto words are names" {
  spellings: List<Text> = ["do", "-do", "do-", "- do -", "--do--", "-do- 2", "ditto", "same"]
  expect in_deliveries(spellings) == spellings and in_dues(spellings) == spellings
}

test "items and terms may be called anything that can be seen" {
  name = each("???", "-do-")
  expect dues.read("date,farmer,item,amount\n2027-01-01,A,{name},1")[0].item == name
  expect terms.read("name,kind,per_litre,measure,threshold\n{name},deduction,1,,")[0].name == name
}
