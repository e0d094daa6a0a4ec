// What it means for a file to spell a chart, and why such a file reads back as that chart.
part of chart_file

spec fn spells_edge(cell: Str, edge: Percent) -> Bool { Reading.read(cell.trim()) == edge }

spec fn spells_rate(cell: Str, rate: Rate?) -> Bool {
  if rate is some(number) { Rupees.read(cell.trim()) == number } else { cell.trim() == "" }
}

spec fn spells_heading(cells: [Text], edges: [Percent]) -> Bool {
  cells.size == edges.size + 1
    and every column, edge in edges { spells_edge(cells[column + 1], edge) }
}

spec fn spells_rates(cells: [Text], rates: [Rate?]) -> Bool {
  cells.size == rates.size + 1
    and every column, rate in rates { spells_rate(cells[column + 1], rate) }
}

spec fn spells_band(cells: [Text], edge: Percent, rates: [Rate?]) -> Bool {
  spells_rates(cells, rates) and spells_edge(cells[0], edge)
}

// The rows have each of the chart's edges and rates, exactly and in its place, and nothing more.
spec fn spells(table: [List<Text>], prices: Chart) -> Bool {
  has_bands(prices)
    and table.size == prices.fat.edges.size + 1
    and spells_heading(table[0], prices.solids.edges)
    and every at, edge in prices.fat.edges { spells_band(table[at + 1], edge, prices.rates[at]) }
}

spec fn cells_of(rows: [Row]) -> [List<Text>] { rows.map(row => row.cells) }

spec fn has_no_blank_row(table: [List<Text>]) -> Bool {
  every cells in table { not records.is_blank(cells) }
}

// The text is CSV, and has just these cells.
spec fn holds(text: Str, table: [List<Text>]) -> Bool {
  not text.starts_with("\u{feff}")
    and csv.is_table(text, ',', system.no_limit)
    and csv.has_same_cells(table, csv.table_of(text, ','))
}

proof fn reads_back(text: Str, table: [List<Text>], prices: Chart) {
  require holds(text, table), has_no_blank_row(table), spells(table, prices)
  require not table[0][0].has('\n')

  claim read(text) == prices

  rows = filled_rows(text)
  spells_one_chart(table, from_rows(rows), prices)
}

proof fn spells_one_chart(table: [List<Text>], first: Chart, second: Chart) {
  require spells(table, first), spells(table, second)

  claim first == second

  prove every at, rates in first.rates { second.rates[at] == rates } by {
    spells_one_row(table[at + 1], rates, second.rates[at])
  }
}

proof fn spells_one_row(cells: [Text], first: [Rate?], second: [Rate?]) {
  require spells_rates(cells, first), spells_rates(cells, second)

  claim first == second
}
