// Reads records from a CSV file that people keep in a spreadsheet.
import csv

pub data MissingColumn { name: Text }

MissingColumn is Shown {
  fn text(self) -> Text { "the first row has no column named {@name}" }
}

pub data LineBreak { line: Size }

LineBreak is Shown {
  fn text(self) -> Text {
    "line {@line}: a row must be one line, so look for a line break or a stray quote"
  }
}

// A spreadsheet saves a blank row as a line of commas.
pub fn is_blank(row: [Text]) -> Bool { row.all(cell => cell.is_blank()) }

// Returns each record with its line number. Blank rows, extra columns, spaces around a cell and the
// case of a heading are ignored.
pub fn read<T: csv.Csv + Owned>(text: Str) -> List<(Size, T)> {
  columns = csv.column_names<T>()
  tidy = tidied(text, columns)
  var reader = csv.named_reader(tidy, ',')
  for name in columns {
    if not reader.names.has(name) { fail MissingColumn { name } }
  }

  var found = List<(Size, T)>()
  while reader.next() {
    found.push((reader.line, reader.decode<T>(csv.RecordOptions { trim_cells: true })))
  }

  found
}

// Returns the heading of each column that `read` ignores, as it's written, with its line number.
pub fn extra_headings<T: csv.Csv>(text: Str) -> List<(Size, Text)> {
  columns = csv.column_names<T>()
  var reader = csv.reader(text, ',')
  if not next_filled_row(edit reader) { return [] }
  reader.row.filter(cell => heading(cell, columns).is_empty()).map(cell => (reader.line, cell))
}

// A named reader would take a blank first row for the headings, and refuse a blank row of another
// length, or two extra columns with one name. So this empties the blank rows and the extra
// headings. Every other row stays on its line, which errors refer to.
fn tidied(text: Str, columns: [Text]) -> Text {
  var reader = csv.reader(text, ','), tidy = "", next_line = 1
  while next_filled_row(edit reader) {
    is_first = tidy.is_empty()
    for _ in next_line..reader.line { tidy.push('\n') }
    if is_first {
      csv.add_exact_row(edit tidy, reader.row.map(cell => heading(cell, columns)), ',', :lf)
    } else {
      csv.add_exact_row(edit tidy, reader.row, ',', :lf)
    }

    next_line = reader.line + 1
  }

  tidy
}

// To a CSV reader, two stray quotes such as ditto marks make one cell of all the rows between them.
// Nothing tells that from a note of several lines, so no cell may have a line break.
fn next_filled_row(edit reader: csv.Reader) -> Bool {
  loop {
    has_row = reader.next() catch e {
      // A stray quote may only upset the reader many lines later, where nothing is wrong.
      if e.line > reader.line { fail LineBreak { line: reader.line } }
      fail e
    }

    if not has_row { return false }
    if reader.row.any(cell => cell.has('\n') or cell.has('\r')) {
      fail LineBreak { line: reader.line }
    }

    if not is_blank(reader.row) { return true }
  }
}

fn heading(cell: Str, columns: [Text]) -> Text {
  name = cell.trim().lower_ascii()
  if columns.has(name) { name } else { "" }
}
