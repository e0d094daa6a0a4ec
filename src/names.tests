// Names are tried through both of the files that have farmers, since those have to agree.
import csv
import ./deliveries
import ./dues
import ./terms

fn in_deliveries(spellings: [Text]) -> List<Text> {
  rows = spellings.map(name => "2027-01-01,{quoted(name)},1,4,28\n").join("")
  deliveries.read("date,farmer,litres,fat,clr\n{rows}").map(delivery => delivery.farmer_key)
}

fn in_dues(spellings: [Text]) -> List<Text> {
  rows = spellings.map(name => "2027-01-01,{quoted(name)},Feed,1\n").join("")
  dues.read("date,farmer,item,amount\n{rows}").map(due => due.farmer_key)
}

fn quoted(cell: Str) -> Text { "\"{cell.replace("\"", "\"\"")}\"" }

fn expect_refused(name: Str) {
  expect in_deliveries([name]) fails csv.RecordError { line: 2, column: "farmer", .. }
  expect in_dues([name]) fails csv.RecordError { line: 2, column: "farmer", .. }
}

// This leaves out line breaks, which no cell may have.
fn chars_in(categories: [Str]) -> List<Char> {
  var found = List<Char>()
  for category in categories {
    ranges = unicode.category_ranges(category) else panic("it's a category")
    for range in ranges.chunks(2) {
      for code in range[0]..=range[1] {
        if Char.of(u32(code)) is some(c) and c is not '\n' | '\r' { found.push(c) }
      }
    }
  }

  found
}

test "no sign, mark or symbol makes a farmer's name" {
  for c in chars_in(["P", "S", "M", "Z", "Nl", "No", "Cc", "Cf"]) { expect_refused("?{c} {c}") }
}

// A name is printed without them, so carry would write a due that doesn't read back.
test "nor does a letter that can't be seen" {
  fillers = chars_in(["L", "Nd"]).filter(c => unicode.is_default_ignorable(c))
  expect not fillers.is_empty()
  for c in fillers { expect_refused("???{c}") }
}

test "one letter or digit of any script is enough" {
  seen = chars_in(["L", "Nd"]).filter(c => not unicode.is_default_ignorable(c))
  spellings = seen.map(c => "?{c}")
  expect in_deliveries(spellings) == in_dues(spellings)
}

test "-do- is refused however it's typed" {
  (d, o) = (each("d", "D"), each("o", "O"))
  space = each("", " ", "\u{a0}")
  unseen = each("", "\u{200b}", "\u{200c}", "\u{200d}", "\u{202a}")
  expect_refused(["", "{space}-", d, o, "-{space}", ""].join(unseen))
}

test "other ditto words are names" {
  spellings: List<Text> = ["do", "-do", "do-", "- do -", "--do--", "-do- 2", "ditto", "same"]
  expect in_deliveries(spellings) == spellings and in_dues(spellings) == spellings
}

test "items and terms may be called anything that can be seen" {
  name = each("???", "-do-")
  expect dues.read("date,farmer,item,amount\n2027-01-01,A,{name},1")[0].item == name
  expect terms.read("name,kind,per_litre,measure,threshold\n{name},deduction,1,,")[0].name == name
}

// Every way to go on with a name, in at most this many characters.
fn endings(max_size: Size) -> List<Text> {
  if max_size == 0 { return [""] }
  rests = endings(max_size - 1)
  pieces = ["ಶ", "\u{ccd}", "\u{200c}", "\u{200d}", "\u{200b}", " ", "\u{a0}", "'", "’"]
  [""] + pieces.flat_map(first => rests.map(rest => first + rest))
}

test "neither the kind of apostrophe nor a non-joiner that ends a word splits a farmer" {
  var typed = List<Text>(), retyped = List<Text>()
  for ending in endings(4) {
    typed.push("ರ{ending}")
    retyped.push("ರ{ending.replace("’", "'")}")
    for at in unicode.char_indices(ending).map(((at, _)) => at) + [ending.size] {
      (rest_of_word, _) = ending[at..].replace("\u{a0}", " ").cut(' ')
      if not rest_of_word.is_blank() { continue }
      typed.push("ರ{ending}")
      retyped.push("ರ{ending[..at]}\u{200c}{ending[at..]}")
    }
  }

  keys = in_deliveries(typed)
  for others in [in_deliveries(retyped), in_dues(retyped)] {
    for at, name in retyped { expect (name, others[at]) == (name, keys[at]) }
  }
}

test "nor do they let a term be charged twice" {
  (first, second) = each(("Farmer's fund", "Farmer’s fund"), ("ಸೆಸ್ 1", "ಸೆಸ್\u{200c} 1"))
  rows = "{first},deduction,1,,\n{second},deduction,1,,"
  expect terms.read("name,kind,per_litre,measure,threshold\n{rows}") fails terms.InvalidTerm {
    line: 3,
    problem: :repeated_name,
  }
}

test "other joiners beside a virama, and other marks like an apostrophe, still tell names apart" {
  spellings: List<Text> = [
    "ರಾಜ್ಕುಮಾರ್",
    "ರಾಜ್\u{200c}ಕುಮಾರ್",
    "ರಾಜ್\u{200d}ಕುಮಾರ್",
    "ರಾಜ್ಕುಮಾರ್\u{200d}",
    "ರಾಜ್ಕುಮಾರ್.",
    "ರಾಜ್ಕುಮಾರ್\u{200c}\u{200b}.",
    "DSouza",
    "D'Souza",
    "D‘Souza",
    "D\u{2bc}Souza",
    "D`Souza",
  ]
  expect Set.of(in_deliveries(spellings)).size == spellings.size
}
