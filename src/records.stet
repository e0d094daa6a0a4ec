// Reads records from a CSV file that people keep in a spreadsheet.
import csv

pub data MissingColumn { name: Text }

MissingColumn is Shown {
  fn text(self) -> Text { "the first row has no column named {@name}" }
}

pub data JoinedRows { line: Size }

JoinedRows is Shown {
  fn text(self) -> Text {
    "line {@line}: a quote that's closed on a later line joins two rows into one"
  }
}

// To a CSV reader, two stray quotes such as ditto marks make one cell of all that's between them.
// Unlike a note that takes two lines, that leaves a row whose first and last lines each have enough
// commas to be a whole row.
pub fn is_joined(row: [Text]) -> Bool {
  text = row.join(",")
  (_, some(last_line)) = text.cut_last('\n') else return false
  (first_line, _) = text.cut('\n')
  min(first_line.count(","), last_line.count(",")) >= row.size - 1
}

// A spreadsheet saves a blank row as a line of commas.
pub fn is_blank(row: [Text]) -> Bool { row.all(cell => cell.is_blank()) }

// Returns each record with its line number. Blank rows, extra columns, spaces around a cell and the
// case of a heading are ignored.
pub fn read<T: csv.Csv + Owned>(text: Str) -> List<(Size, T)> {
  columns = csv.column_names<T>()
  tidy = tidied(text, columns)
  var reader = csv.named_reader(tidy, ',')
  for name in columns {
    if not reader.names.has(name) { fail MissingColumn { name } }
  }

  var found = List<(Size, T)>()
  while reader.next() {
    found.push((reader.line, reader.decode<T>(csv.RecordOptions { trim_cells: true })))
  }

  found
}

// A named reader would take a blank first row for the headings, and refuse a blank row of another
// length, or two extra columns with one name. So this empties the blank rows and the extra
// headings. Every other row stays on its line, which errors refer to.
fn tidied(text: Str, columns: [Text]) -> Text {
  var reader = csv.reader(text, ','), tidy = "", next_line = 1
  while reader.next() {
    if is_blank(reader.row) { continue }
    if is_joined(reader.row) { fail JoinedRows { line: reader.line } }
    start = tidy.size
    for _ in next_line..reader.line { tidy.push('\n') }
    if start == 0 {
      csv.add_exact_row(edit tidy, reader.row.map(cell => heading(cell, columns)), ',', :lf)
    } else {
      csv.add_exact_row(edit tidy, reader.row, ',', :lf)
    }

    next_line += tidy.bytes[start..].count(byte => byte == '\n')
  }

  tidy
}

fn heading(cell: Str, columns: [Text]) -> Text {
  name = cell.trim().lower_ascii()
  if columns.has(name) { name } else { "" }
}
