// A chart as CSV, laid out as it is on the wall. The first row has the lower edges of the solids
// bands, and the first column has those of the fat bands. The corner is only a label.
import csv
import ./bands { Bands }
import ./chart { Chart }
import ./records
import ./units { Percent, Rate, Reading, Rupees, show_reading }

pub table Problem | message: Str {
  no_bands        | "a chart needs at least one band of fat and one of SNF"
  bad_edge        | "an edge must be a percentage from 0 to 100, with at most 4 decimal places"
  edge_order      | "each edge must be above the one before it"
  bad_rate        | "a rate must be empty, or rupees and paise that aren't negative"
  row_length      | "each row must have as many cells as the first"
}

// The line and the column count from 1.
pub data InvalidChart { line: Size, column: Int, problem: Problem }

InvalidChart is Shown {
  fn text(self) -> Text { "line {@line}, column {@column}: {@problem.message}" }
}

data Row { line: Size, cells: List<Text> }

spec fn spells_edge(cell: Str, edge: Percent) -> Bool { Reading.read(cell.trim()) == edge }

spec fn spells_rate(cell: Str, rate: Rate?) -> Bool {
  if rate is some(number) { Rupees.read(cell.trim()) == number } else { cell.trim() == "" }
}

spec fn spells_heading(cells: [Text], edges: [Percent]) -> Bool {
  cells.size == edges.size + 1
    and every column, edge in edges { spells_edge(cells[column + 1], edge) }
}

spec fn spells_rates(cells: [Text], rates: [Rate?]) -> Bool {
  cells.size == rates.size + 1
    and every column, rate in rates { spells_rate(cells[column + 1], rate) }
}

spec fn spells_band(cells: [Text], edge: Percent, rates: [Rate?]) -> Bool {
  spells_rates(cells, rates) and spells_edge(cells[0], edge)
}

spec fn has_bands(prices: Chart) -> Bool {
  prices.fat.edges.size > 0 and prices.solids.edges.size > 0
}

// The rows have each of the chart's edges and rates, exactly and in its place, and nothing more.
spec fn spells(rows: [Row], prices: Chart) -> Bool {
  has_bands(prices)
    and rows.size == prices.fat.edges.size + 1
    and spells_heading(rows[0].cells, prices.solids.edges)
    and every at, edge in prices.fat.edges {
      spells_band(rows[at + 1].cells, edge, prices.rates[at])
    }
}

pub fn read(text: Str) -> Chart { from_rows(filled_rows(text)) }

fn filled_rows(text: Str) -> List<Row> {
  var reader = csv.reader(text, ','), rows = List<Row>()
  while reader.next() {
    if not records.is_blank(reader.row) { rows.push(Row { line: reader.line, cells: reader.row }) }
  }

  rows
}

fn from_rows(rows: [Row]) -> Chart {
  claim if succeeds { spells(rows, result) }

  // Rows are only refused if they spell no chart.
  claim every prices: Chart {
    if spells(rows, prices) { never fails }
  }

  heading = rows.first() else fail InvalidChart { line: 1, column: 2, problem: :no_bands }
  solids = read_heading(heading)
  width = heading.cells.size

  var fat = Bands.new(), rates = List<List<Rate?>>()
  for at, row in rows[1..] {
    invariant fat.edges.size == at and rates.size == at
    invariant every done in 0..at {
      rates[done].size == width - 1
        and spells_band(rows[done + 1].cells, fat.edges[done], rates[done])
    }

    if row.cells.size != width { fail invalid(row, min(row.cells.size, width), :row_length) }
    add_edge(edit fat, row, 0)
    rates.push(read_rates(row))
  }

  if rates.is_empty() { fail invalid(heading, 0, :no_bands) }
  Chart { fat, solids, rates }
}

fn read_heading(row: Row) -> Bands {
  claim if succeeds {
    result.edges.size > 0 and spells_heading(row.cells, result.edges)
  }

  claim every bands: Bands {
    if bands.edges.size > 0 and spells_heading(row.cells, bands.edges) { never fails }
  }

  if row.cells.size < 2 { fail invalid(row, 1, :no_bands) }
  var solids = Bands.new()
  for column in 1..row.cells.size {
    invariant spells_heading(row.cells[..column], solids.edges)

    add_edge(edit solids, row, column)
  }

  solids
}

fn add_edge(edit bands: Bands, row: Row, column: Int) {
  number = Reading.read(row.cells[column].trim()) else fail invalid(row, column, :bad_edge)
  edge = Percent.of(number) else fail invalid(row, column, :bad_edge)
  if not bands.add(edge) { fail invalid(row, column, :edge_order) }
}

fn read_rates(row: Row) -> List<Rate?> {
  require row.cells.size > 0
  claim if succeeds { spells_rates(row.cells, result) }
  claim every rates: List<Rate?> {
    if spells_rates(row.cells, rates) { never fails }
  }

  var rates = List<Rate?>()
  for column in 1..row.cells.size {
    invariant spells_rates(row.cells[..column], rates)

    rates.push(read_rate(row, column))
  }

  rates
}

fn read_rate(row: Row, column: Int) -> Rate? {
  cell = row.cells[column].trim()
  if cell.is_empty() { return none }
  number = Rupees.read(cell) else fail invalid(row, column, :bad_rate)
  rate = Rate.of(number) else fail invalid(row, column, :bad_rate)
  rate
}

fn invalid(row: Row, column: Int, problem: Problem) -> InvalidChart {
  InvalidChart { line: row.line, column: column + 1, problem }
}

pub fn write(prices: Chart) -> Text {
  var writer = csv.Writer.for_programs(',', line_ending: :lf)
  writer.write_cell("fat/snf")
  for edge in prices.solids.edges { writer.write_cell(show_reading(edge)) }
  writer.end_row()

  for row, rates in prices.rates {
    writer.write_cell(show_reading(prices.fat.edges[row]))
    for cell in rates {
      writer.write_cell(if cell is some(rate) { rate.text() } else { "" })
    }

    writer.end_row()
  }

  writer.take_text()
}
