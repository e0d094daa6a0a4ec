// Names are tried through both of the files that have farmers, since those have to agree.
import csv
import ./deliveries
import ./dues
import ./records
import ./terms

const terms_header = "name,kind,per_litre,measure,threshold\n"

fn quoted(cell: Str) -> Text { "\"{cell.replace("\"", "\"\"")}\"" }

fn milk_file(spellings: [Text]) -> Text {
  rows = spellings.map(name => "2027-01-01,{quoted(name)},1,4,28\n").join("")
  "date,farmer,litres,fat,clr\n{rows}"
}

fn dues_file(spellings: [Text]) -> Text {
  rows = spellings.map(name => "2027-01-01,{quoted(name)},Feed,1\n").join("")
  "date,farmer,item,amount\n{rows}"
}

// The farmer that each spelling is taken for. `payroll.gather` makes one statement for each key.
fn farmer_keys(spellings: [Text]) -> List<Text> {
  keys = deliveries.read(milk_file(spellings)).map(delivery => delivery.farmer_key)
  expect dues.read(dues_file(spellings)).map(due => due.farmer_key) == keys
  keys
}

fn farmer_count(spellings: [Text]) -> Int { Set.of(farmer_keys(spellings)).size }

fn expect_refused(name: Str) {
  expect deliveries.read(milk_file([name])) fails csv.RecordError { line: 2, column: "farmer", .. }
  expect dues.read(dues_file([name])) fails csv.RecordError { line: 2, column: "farmer", .. }
}

// This leaves out line breaks, which no cell may have.
fn chars_where(is_wanted: fn(Char) -> Bool) -> List<Char> {
  var found = List<Char>()
  for code in 0..=0x10ffff {
    if Char.of(u32(code)) is some(c) and c is not '\n' | '\r' and is_wanted(c) { found.push(c) }
  }

  found
}

// A category of one letter, such as L, includes all those that begin with it.
fn has_category(c: Char, categories: [Str]) -> Bool {
  label = unicode.category(c).label
  categories.any(category => label.starts_with(category))
}

// Which names can be used.

test "a name with nothing to see is refused" {
  for unseen in chars_where(c => c.is_space() or unicode.is_default_ignorable(c)) {
    expect_refused("{unseen}")
  }

  for line_break in ["\n", "\r"] {
    expect deliveries.read(milk_file([line_break])) fails records.LineBreak { line: 2 }
  }
}

test "no sign, mark or symbol makes a farmer's name" {
  signs = chars_where(c => has_category(c, ["P", "S", "M", "Z", "Nl", "No", "Cc", "Cf"]))
  for c in signs { expect_refused("?{c} {c}") }
}

// A name is printed without them, so carry would write a due that doesn't read back.
test "a letter that can't be seen doesn't make a farmer's name" {
  fillers = chars_where(c => has_category(c, ["L", "Nd"]) and unicode.is_default_ignorable(c))
  expect not fillers.is_empty()
  for c in fillers { expect_refused("???{c}") }
}

test "one letter or digit of any script is enough for a farmer's name" {
  seen = chars_where(c => has_category(c, ["L", "Nd"]) and not unicode.is_default_ignorable(c))
  spellings = seen.map(c => "?{c}")
  expect farmer_keys(spellings).size == spellings.size
}

test "-do- is refused however it's typed" {
  (d, o) = (each("d", "D"), each("o", "O"))
  space = each("", " ", "\u{a0}")
  unseen = each("", "\u{200b}", "\u{200c}", "\u{200d}", "\u{202a}")
  expect_refused(["", "{space}-", d, o, "-{space}", ""].join(unseen))
}

test "ditto words other than -do- are names" {
  spellings: List<Text> = ["do", "-do", "do-", "- do -", "--do--", "-do- 2", "ditto", "same"]
  expect farmer_keys(spellings) == spellings
}

test "items and terms may be called anything that can be seen" {
  name = each("???", "-do-")
  expect dues.read("date,farmer,item,amount\n2027-01-01,A,{name},1")[0].item == name
  expect terms.read("{terms_header}{name},deduction,1,,")[0].name == name
}

// Which names are the same.

test "the case of its letters doesn't split a farmer's name" {
  expect farmer_count(["Ravi", " RAVI", "ravi"]) == 1
}

test "spaces around a name don't split a farmer, even if they can't be seen" {
  space = each("\t", "\u{a0}", "\u{200b}", "\u{2060}", "\u{feff}", " \u{200b} ")
  name = each("Asha", "आशा")
  expect farmer_count([name, "{space}{name}{space}"]) == 1
}

test "no kind or number of spaces between its words splits a farmer" {
  (first, last) = each(("Asha", "Patil"), ("राजू", "मोरे"))
  spaces = chars_where(c => c.is_space())
  gaps = spaces.flat_map(space => ["{space}", " {space}", "{space}\u{200d}{space}"])
  expect farmer_count(gaps.map(gap => "{first}{gap}{last}")) == 1
}

test "no invisible character splits a farmer, wherever it is in the name" {
  name = each("Asha Patil", "Jose\u{301}", "राजू मोरे")
  var spellings: List<Text> = [name]
  for invisible in chars_where(c => unicode.is_default_ignorable(c)) {
    spellings.push("{name}{invisible}")
    for (at, _) in unicode.char_indices(name) {
      spellings.push("{name[..at]}{invisible}{name[at..]}")
    }
  }

  expect farmer_count(spellings) == 1
}

// Every way to go on with a name, in at most this many characters.
fn endings(max_size: Size) -> List<Text> {
  if max_size == 0 { return [""] }
  rests = endings(max_size - 1)
  pieces = ["ಶ", "\u{ccd}", "\u{200c}", "\u{200d}", "\u{200b}", " ", "\u{a0}", "'", "’"]
  [""] + pieces.flat_map(first => rests.map(rest => first + rest))
}

test "neither the kind of apostrophe nor a non-joiner that ends a word splits a farmer" {
  var typed = List<Text>(), retyped = List<Text>()
  for ending in endings(4) {
    typed.push("ರ{ending}")
    retyped.push("ರ{ending.replace("’", "'")}")
    for at in unicode.char_indices(ending).map(((at, _)) => at) + [ending.size] {
      (rest_of_word, _) = ending[at..].replace("\u{a0}", " ").cut(' ')
      if not rest_of_word.is_blank() { continue }
      typed.push("ರ{ending}")
      retyped.push("ರ{ending[..at]}\u{200c}{ending[at..]}")
    }
  }

  keys = farmer_keys(typed)
  others = farmer_keys(retyped)
  for at, name in retyped { expect (name, others[at]) == (name, keys[at]) }
}

// `carry` writes the printed name, which has to match the farmer on the next payday.
test "a name is the same farmer as it's typed and as it's printed" {
  typed = endings(4).map(ending => "ರ{ending}")
  expect farmer_keys(typed.map(name => printed(name))) == farmer_keys(typed)
}

test "another apostrophe or a final non-joiner doesn't let a term be charged twice" {
  (first, second) = each(("Farmer's fund", "Farmer’s fund"), ("ಸೆಸ್ 1", "ಸೆಸ್\u{200c} 1"))
  rows = "{first},deduction,1,,\n{second},deduction,1,,"
  expect terms.read("{terms_header}{rows}") fails terms.InvalidTerm {
    line: 3,
    problem: :repeated_name,
  }
}

// Which names are different.

test "farmers whose names differ are never paid as one" {
  (first, second) =
    each(("Asha 1", "Asha 2"), ("Asha", "Asha Patil"), ("राम", "रमा"), ("राम", "रामू"))
  expect farmer_count([first, second]) == 2
}

test "no letter, sign or digit is ignored, so that two farmers are paid as one" {
  marks = chars_where(c => c is '0'..='9' | 'a'..='z' | '.' | '\u{900}'..='\u{97f}')
  expect farmer_count(["राम"] + marks.map(mark => "राम{mark}")) == marks.size + 1
}

test "a joiner beside a virama changes the spelling, and so the farmer" {
  (before, after) = each(("दर्", "या"), ("র", "\u{09cd}যাম"))
  expect farmer_count(["", "\u{200c}", "\u{200d}"].map(joiner => "{before}{joiner}{after}")) == 3
}

test "after a virama that ends a word, U+200D changes the spelling and U+200C doesn't" {
  expect farmer_count(["രാമന്", "രാമന്\u{200d}"]) == 2
  expect farmer_count(["രാമന്", "രാമന്\u{200c}"]) == 1
}

test "joiners that spell a word, and marks that only look like apostrophes, tell names apart" {
  spellings: List<Text> = [
    "ರಾಜ್ಕುಮಾರ್",
    "ರಾಜ್\u{200c}ಕುಮಾರ್",
    "ರಾಜ್\u{200d}ಕುಮಾರ್",
    "ರಾಜ್ಕುಮಾರ್\u{200d}",
    "ರಾಜ್ಕುಮಾರ್.",
    "ರಾಜ್ಕುಮಾರ್\u{200c}\u{200b}.",
    "DSouza",
    "D'Souza",
    "D‘Souza",
    "D\u{2bc}Souza",
    "D`Souza",
  ]
  expect farmer_count(spellings) == spellings.size
}
