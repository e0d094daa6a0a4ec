// Reads records from a CSV file that people keep in a spreadsheet.
import csv

pub data MissingColumn { name: Text }

MissingColumn is Shown {
  fn text(self) -> Text { "the first row has no column named {@name}" }
}

pub data LineBreak { line: Size }

LineBreak is Shown {
  fn text(self) -> Text {
    "line {@line}: a row must be one line, so look for a line break or a stray quote"
  }
}

// A spreadsheet saves a blank row as a line of commas.
pub fn is_blank(row: [Text]) -> Bool { row.all(cell => cell.is_blank()) }

// Returns each record with its line number. Blank rows, extra columns, spaces around a cell and the
// case of a heading are ignored.
pub fn read<T: csv.Csv + Owned>(text: Str) -> List<(Size, T)> {
  read_checking_extras<T>(text, (_, _) => {})
}

// Like `read`, but `check_extra` gets the line and the written heading of each extra column, and
// may refuse the file. That comes before any missing column, or any fault below the headings.
pub fn read_checking_extras<T: csv.Csv + Owned, E>(
  text: Str,
  check_extra: fn(Size, Str) fails E,
) -> List<(Size, T)> {
  columns = csv.column_names<T>()
  rewritten = check_and_rewrite(text, columns, check_extra)
  var reader = csv.named_reader(rewritten, ',')
  for name in columns {
    if not reader.names.has(name) { fail MissingColumn { name } }
  }

  var found = List<(Size, T)>()
  while reader.next() {
    found.push((reader.line, reader.decode<T>(csv.RecordOptions { trim_cells: true })))
  }

  found
}

// Refuses broken CSV, a line break in a cell and whatever `check_extra` does, and rewrites the file
// for a named reader. That would take a blank first row for the headings, and refuse a blank row of
// another length, so blank rows become empty lines. Every other row stays on its line, which errors
// refer to.
fn check_and_rewrite<E>(text: Str, columns: [Text], check_extra: fn(Size, Str) fails E) -> Text {
  var reader = csv.reader(text, ','), rewritten = "", next_line = 1
  while next_filled_row(edit reader) {
    is_first = rewritten.is_empty()
    for _ in next_line..reader.line { rewritten.push('\n') }
    if is_first {
      names = name_columns(reader.row, columns, heading => check_extra(reader.line, heading))
      csv.add_exact_row(edit rewritten, names, ',', :lf)
    } else {
      csv.add_exact_row(edit rewritten, reader.row, ',', :lf)
    }

    next_line = reader.line + 1
  }

  rewritten
}

// A named reader refuses two columns with one name, but allows any number that have none.
const unnamed = ""

// Gives each heading the name that it has in `columns`. An extra column is checked, and left
// unnamed.
fn name_columns<E>(headings: [Text], columns: [Text], check_extra: fn(Str) fails E) -> List<Text> {
  var names = List<Text>()
  for heading in headings {
    name = heading.trim().lower_ascii()
    if columns.has(name) {
      names.push(name)
    } else {
      check_extra(heading)
      names.push(unnamed)
    }
  }

  names
}

// To a CSV reader, two stray quotes such as ditto marks make one cell of all the rows between them.
// Nothing tells that from a note of several lines, so no cell may have a line break.
fn next_filled_row(edit reader: csv.Reader) -> Bool {
  loop {
    has_row = reader.next() catch e {
      // A stray quote may only upset the reader many lines later, where nothing is wrong.
      if e.line > reader.line { fail LineBreak { line: reader.line } }
      fail e
    }

    if not has_row { return false }
    if reader.row.any(cell => cell.has('\n') or cell.has('\r')) {
      fail LineBreak { line: reader.line }
    }

    if not is_blank(reader.row) { return true }
  }
}
