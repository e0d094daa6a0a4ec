// A chart as CSV, laid out as it is on the wall. The first row has the lower edges of the solids
// bands, and the first column has those of the fat bands. The corner is only a label.
part chart_file_spec

import csv
import system
import ./bands { Bands }
import ./chart { Chart }
import ./records
import ./units { Percent, Rate, Reading, Rupees, show_reading }

pub table Problem | message: Str {
  no_bands        | "a chart needs at least one band of fat and one of SNF"
  bad_edge        | "an edge must be a percentage from 0 to 100, with at most 4 decimal places"
  edge_order      | "each edge must be above the one before it"
  bad_rate        | "a rate must be empty, or rupees and paise that aren't negative"
  row_length      | "each row must have as many cells as the first"
}

// The line and the column count from 1.
pub data InvalidChart { line: Size, column: Int, problem: Problem }

InvalidChart is Shown {
  fn text(self) -> Text { "line {@line}, column {@column}: {@problem.message}" }
}

pub data JoinedRows { line: Size }

JoinedRows is Shown {
  fn text(self) -> Text {
    "line {@line}: a quote that's closed on a later line joins two rows into one"
  }
}

data Row { line: Size, cells: List<Text> }

pub spec fn has_bands(prices: Chart) -> Bool {
  prices.fat.edges.size > 0 and prices.solids.edges.size > 0
}

pub fn read(text: Str) -> Chart {
  claim if succeeds { has_bands(result) }

  rows = filled_rows(text)
  check_corner(rows)
  from_rows(rows)
}

// Stray quotes can only hide a row in the corner, since every other cell has to be a number.
fn check_corner(rows: [Row]) {
  claim if fails { rows[0].cells[0].has('\n') }

  heading = rows.first() else return
  corner = heading.cells.first() else return
  if corner.has('\n') and is_joined(heading.cells) { fail JoinedRows { line: heading.line } }
}

// Unlike a label that takes two lines, stray quotes leave a row whose first and last lines each
// have enough commas to be a whole row.
fn is_joined(row: [Text]) -> Bool {
  text = row.join(",")
  (_, some(last_line)) = text.cut_last('\n') else return false
  (first_line, _) = text.cut('\n')
  min(first_line.count(","), last_line.count(",")) >= row.size - 1
}

fn filled_rows(text: Str) -> List<Row> {
  claim every table: List<List<Text>> {
    if holds(text, table) and has_no_blank_row(table) {
      succeeds and result.size == table.size and every at, row in result { row.cells == table[at] }
    }
  }

  var reader = csv.reader(text, ','), rows = List<Row>()
  while reader.next() {
    invariant not reader.has_failed()
      and reader.separator_byte() == ','
      and not reader.is_exact()
      and reader.names.size == 0
      and reader.max_cells == system.no_limit
    invariant every table: List<List<Text>> {
      if holds(text, table) and has_no_blank_row(table) {
        rows.size <= table.size
          and csv.is_table(reader.remaining(), ',', system.no_limit)
          and csv.has_same_cells(table[rows.size..], csv.table_of(reader.remaining(), ','))
          and every at, row in rows { row.cells == table[at] }
      }
    }

    if not records.is_blank(reader.row) { rows.push(Row { line: reader.line, cells: reader.row }) }
  }

  rows
}

fn from_rows(rows: [Row]) -> Chart {
  claim if succeeds { spells(cells_of(rows), result) }

  // Rows are only refused if they spell no chart.
  claim every prices: Chart {
    if spells(cells_of(rows), prices) { never fails }
  }

  heading = rows.first() else fail InvalidChart { line: 1, column: 2, problem: :no_bands }
  solids = read_heading(heading)
  width = heading.cells.size

  var fat = Bands.new(), rates = List<List<Rate?>>()
  for at, row in rows[1..] {
    invariant fat.edges.size == at and rates.size == at
    invariant every done in 0..at {
      rates[done].size == width - 1
        and spells_band(rows[done + 1].cells, fat.edges[done], rates[done])
    }

    if row.cells.size != width { fail invalid(row, min(row.cells.size, width), :row_length) }
    add_edge(edit fat, row, 0)
    rates.push(read_rates(row))
  }

  if rates.is_empty() { fail invalid(heading, 0, :no_bands) }
  Chart { fat, solids, rates }
}

fn read_heading(row: Row) -> Bands {
  claim if succeeds {
    result.edges.size > 0 and spells_heading(row.cells, result.edges)
  }

  claim every bands: Bands {
    if bands.edges.size > 0 and spells_heading(row.cells, bands.edges) { never fails }
  }

  if row.cells.size < 2 { fail invalid(row, 1, :no_bands) }
  var solids = Bands.new()
  for column in 1..row.cells.size {
    invariant spells_heading(row.cells[..column], solids.edges)

    add_edge(edit solids, row, column)
  }

  solids
}

fn add_edge(edit bands: Bands, row: Row, column: Int) {
  number = Reading.read(row.cells[column].trim()) else fail invalid(row, column, :bad_edge)
  edge = Percent.of(number) else fail invalid(row, column, :bad_edge)
  if not bands.add(edge) { fail invalid(row, column, :edge_order) }
}

fn read_rates(row: Row) -> List<Rate?> {
  require row.cells.size > 0
  claim if succeeds { spells_rates(row.cells, result) }
  claim every rates: List<Rate?> {
    if spells_rates(row.cells, rates) { never fails }
  }

  var rates = List<Rate?>()
  for column in 1..row.cells.size { rates.push(read_rate(row, column)) }

  rates
}

fn read_rate(row: Row, column: Int) -> Rate? {
  cell = row.cells[column].trim()
  if cell.is_empty() { return none }
  number = Rupees.read(cell) else fail invalid(row, column, :bad_rate)
  rate = Rate.of(number) else fail invalid(row, column, :bad_rate)
  rate
}

fn invalid(row: Row, column: Int, problem: Problem) -> InvalidChart {
  InvalidChart { line: row.line, column: column + 1, problem }
}

pub fn write(prices: Chart) -> Text {
  // Centers save this text and pay from it. Only a chart with no bands, which `read` never gives,
  // doesn't read back.
  claim if has_bands(prices) { read(result) == prices }

  table = to_table(prices)
  var writer = csv.Writer.for_programs(',', line_ending: :lf)
  for at, cells in table {
    // The text so far is the rows so far, in a form that the csv package can read back.
    invariant csv.is_written_table(writer.pending_text(), table[..at], ',', false)

    spec before = writer.pending_text()
    writer.write_row(cells)
    proof csv.written_table_grows(writer.pending_text(), before, table, at, writer)
  }

  proof csv.written_table_reads_back(writer.pending_text(), table, ',', false)
  text = writer.take_text()
  prove if has_bands(prices) { read(text) == prices } by { reads_back(text, table, prices) }
  text
}

fn to_table(prices: Chart) -> List<List<Text>> {
  claim if has_bands(prices) { spells(result, prices) }
  claim has_no_blank_row(result) and csv.has_valid_row_sizes(result)
  claim not result[0][0].has('\n')

  var table: List<List<Text>> = [heading_cells(prices.solids.edges)]
  for at, edge in prices.fat.edges { table.push(band_cells(edge, prices.rates[at])) }
  table
}

fn heading_cells(edges: [Percent]) -> List<Text> {
  claim spells_heading(result, edges) and not result[0].is_blank() and not result[0].has('\n')

  ["fat/snf"] + edges.map(edge => edge_text(edge))
}

fn band_cells(edge: Percent, rates: [Rate?]) -> List<Text> {
  claim spells_band(result, edge, rates) and not result[0].is_blank()

  [edge_text(edge)] + rates.map(rate => rate_text(rate))
}

// The short form is only used if it reads back, so no change to how readings are shown can move an
// edge in a saved chart.
fn edge_text(edge: Percent) -> Text {
  claim spells_edge(result, edge) and not result.is_blank()

  short = show_reading(edge)
  if not short.is_blank() and Reading.read(short.trim()) == edge { short } else { edge.text() }
}

fn rate_text(cell: Rate?) -> Text {
  claim spells_rate(result, cell)

  if cell is some(rate) { rate.text() } else { "" }
}
