// A chart as CSV, laid out as it is on the wall. The first row has the lower edges of the solids
// bands, and the first column has those of the fat bands. The corner is only a label.
import csv
import ./bands { Bands }
import ./chart { Chart }
import ./records
import ./units { Percent, Rate, Reading, Rupees, show_reading }

pub table Problem | message: Str {
  no_bands        | "a chart needs at least one band of fat and one of SNF"
  bad_edge        | "an edge must be a percentage from 0 to 100, with at most 4 decimal places"
  edge_order      | "each edge must be above the one before it"
  bad_rate        | "a rate must be empty, or rupees and paise that aren't negative"
  row_length      | "each row must have as many cells as the first"
}

// The line and the column count from 1.
pub data InvalidChart { line: Size, column: Int, problem: Problem }

InvalidChart is Shown {
  fn text(self) -> Text { "line {@line}, column {@column}: {@problem.message}" }
}

pub fn read(text: Str) -> Chart {
  var reader = csv.reader(text, ',')
  if not next_row(edit reader) or reader.row.size < 2 { fail invalid(reader, 1, :no_bands) }

  var solids = Bands.new()
  for column in 1..reader.row.size { add_edge(edit solids, reader, column) }

  var fat = Bands.new(), rates = List<List<Rate?>>()
  width = reader.row.size
  while next_row(edit reader) {
    if reader.row.size != width {
      fail invalid(reader, min(reader.row.size, width), :row_length)
    }

    add_edge(edit fat, reader, 0)
    rates.push(List.filled_by(width - 1, column => read_rate(reader, column + 1)))
  }

  if rates.is_empty() { fail invalid(reader, 0, :no_bands) }
  Chart { fat, solids, rates }
}

// Moves to the next row that isn't blank, or returns false if there's none.
fn next_row(edit reader: csv.Reader) -> Bool {
  while reader.next() {
    if not records.is_blank(reader.row) { return true }
  }

  false
}

fn add_edge(edit bands: Bands, reader: csv.Reader, column: Int) {
  number = Reading.read(reader.row[column].trim()) else fail invalid(reader, column, :bad_edge)
  edge = Percent.of(number) else fail invalid(reader, column, :bad_edge)
  if not bands.add(edge) { fail invalid(reader, column, :edge_order) }
}

fn read_rate(reader: csv.Reader, column: Int) -> Rate? {
  cell = reader.row[column].trim()
  if cell.is_empty() { return none }
  number = Rupees.read(cell) else fail invalid(reader, column, :bad_rate)
  rate = Rate.of(number) else fail invalid(reader, column, :bad_rate)
  rate
}

fn invalid(reader: csv.Reader, column: Int, problem: Problem) -> InvalidChart {
  InvalidChart { line: reader.line, column: column + 1, problem }
}

pub fn write(prices: Chart) -> Text {
  var writer = csv.Writer.for_programs(',', line_ending: :lf)
  writer.write_cell("fat/snf")
  for edge in prices.solids.edges { writer.write_cell(show_reading(edge)) }
  writer.end_row()

  for row, rates in prices.rates {
    writer.write_cell(show_reading(prices.fat.edges[row]))
    for cell in rates {
      writer.write_cell(if cell is some(rate) { rate.text() } else { "" })
    }

    writer.end_row()
  }

  writer.take_text()
}
