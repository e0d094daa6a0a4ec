data Can { owner: Text, litres: Int }
Can is csv.Csv

fn can(owner: Str, litres: Int) -> Can { Can { owner, litres } }

test "a blank row is ignored wherever it is, and counts toward the line number" {
  blank = each(",", ",,,", " ", "\u{a0},\t", "\"\",\"\"")
  expect read<Can>("{blank}\nowner,litres\nA,1\n{blank}\nB,2\n{blank}")
    == [(3, can("A", 1)), (5, can("B", 2))]
  expect read<Can>("{blank}\nowner,litres\n{blank}\nA,x") fails csv.RecordError { line: 4, .. }
  expect read<Can>(blank) fails MissingColumn { name: "owner" }
}

test "a row that's only partly blank is refused, and not dropped" {
  expect read<Can>("owner,litres\nA,") fails csv.RecordError { line: 2, .. }
  expect read<Can>("owner,litres,note\n,,spilt") fails csv.RecordError { line: 2, .. }
}

test "a row that's short or long is refused" {
  row = each("A", "A,1,5")
  expect read<Can>(",\nowner,litres\n{row}") fails csv.ParseError {
    line: 3,
    kind: :wrong_cell_count,
  }
}

test "extra columns may share a name, but one that's used may not" {
  expect read<Can>("note,Owner,note, LITRES,Note\nx,A,y,1,z") == [(2, can("A", 1))]
  expect read<Can>("owner,litres,Litres\nA,1,2") fails csv.ParseError {
    kind: :duplicate_column,
    ..,
  }
}

test "a line break is refused in any cell, at the line where its row starts" {
  gap = each("\n", "\r\n", "\r")
  expect read<Can>("\nowner,litres,\"a{gap}note\"\nA,1,") fails LineBreak { line: 2 }

  row = each("\"A{gap}B\",1,", "A,\"1{gap}\",", "A,1,\"late{gap}sour\"", "\"{gap}\",,")
  expect read<Can>("owner,litres,note\n,,\n{row}\nC,2,") fails LineBreak { line: 3 }
}

test "a lone ditto mark is blamed, and not the next row that has quotes" {
  expect read<Can>("owner,litres,note\nA,1,\"\nB,2,\nC,3,\"late, sour\"") fails LineBreak {
    line: 2,
  }
}

type SheetRow = filled(owner: Text, litres: Int) | commas(u8)

test "each row that isn't blank is read once, with its line" (rows: List<SheetRow>, crlf: Bool) {
  ending: csv.LineEnding = if crlf { :crlf } else { :lf }
  var text = "owner,litres{ending.text()}", expected = List<(Size, Can)>()
  for row in rows {
    match row {
      :filled(owner, litres) => {
        line = text.count("\n") + 1
        var written = ""
        csv.add_exact_row(edit written, ["<{owner}>", "{litres}"], ',', ending)

        if owner.has('\n') or owner.has('\r') {
          expect read<Can>(text + written) fails LineBreak { line }
        } else {
          expected.push((line, can("<{owner}>", litres)))
          text.add(written)
        }
      }
      :commas(count) => text.add(",".repeat(count) + ending.text())
    }
  }

  expect read<Can>(text) == expected
}

// Its cells take any text, so no row is refused just because a quote has spoiled a number.
data Label { first: Text, second: Text }
Label is csv.Csv

test "wherever quotes stray into a file, it's refused or no row is lost" {
  ending = each("\n", "\r\n")

  // Each bit puts a quote in one place: before or after the extra heading, or any of nine cells.
  for quotes in 0..1 << 20 {
    if u32(quotes).count_ones() > 4 { continue }
    var text = "first,second,"
    for cell in 0..10 {
      text.add("\"".repeat((quotes >> (2 * cell)) & 1) + "x")
      text.add("\"".repeat((quotes >> (2 * cell + 1)) & 1))
      text.add(if cell % 3 == 0 { ending } else { "," })
    }

    labels = read<Label>("{text}x,x,x") catch _ { continue }
    expect labels.map(((line, _)) => line) == [2, 3, 4, 5]
  }
}

// Every text that's made of at most this many letters, commas, quotes and line breaks.
fn short_texts(max_size: Size) -> List<Text> {
  if max_size == 0 { return [""] }
  rests = short_texts(max_size - 1)
  [""] + ["x", ",", "\"", "\n", "\r"].flat_map(first => rests.map(rest => first + rest))
}

type Reading = labels(List<(Size, Label)>) | broken(line: Size) | uneven

// What a person would make of a file whose first line is its headings, taking each line by itself.
fn line_by_line(text: Str) -> Reading {
  var rows = List<(Size, List<Text>)>()
  for at, line in text.lines() {
    if line.has('\r') { return :broken(at + 1) }
    found = csv.rows(line, ',') catch _ { return :broken(at + 1) }
    if found.first() is some(row) and row.join("") != "" { rows.push((at + 1, row)) }
  }

  if rows.any(((_, row)) => row.size != rows[0].1.size) { return :uneven }
  :labels(rows[1..].map(((line, row)) => (line, Label { first: row[0], second: row[1] })))
}

test "every line is read as its own row, or the file is refused at the line that's broken" {
  start = each("first,second\n", "first,second,", "first,second,note\nx,x,")
  for rest in short_texts(7) {
    text = start + rest
    match line_by_line(text) {
      :labels(labels) => expect read<Label>(text) == labels
      :uneven => expect read<Label>(text) fails csv.ParseError { kind: :wrong_cell_count, .. }
      :broken(line) => {
        _ = read<Label>(text) catch e {
          expect "{e}".contains("line {line}")
          continue
        }

        panic("{[text]} was accepted")
      }
    }
  }
}
