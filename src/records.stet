// Reads records from a CSV file that people keep in a spreadsheet.
import csv

pub data MissingColumn { name: Text }

MissingColumn is Shown {
  fn text(self) -> Text { "the first row has no column named {@name}" }
}

// Returns each record with its line number. Blank rows, spaces around a cell and the case of a
// heading are ignored.
pub fn read<T: csv.Csv + Owned>(text: Str) -> List<(Size, T)> {
  var reader = csv.named_reader(text, ',')
  reader.rename_columns(name => name.trim().lower_ascii())
  for name in csv.column_names<T>() {
    if not reader.names.has(name) { fail MissingColumn { name } }
  }

  var found = List<(Size, T)>()
  while reader.next() {
    if reader.row.all(cell => cell.is_blank()) { continue }
    found.push((reader.line, reader.decode<T>(csv.RecordOptions { trim_cells: true })))
  }

  found
}
