// Lists a chart's gaps and reversals, each with the repair that's proposed for it.
import unicode
import ./chart { Cell, Chart }
import ./repair { Source }
import ./units { Rate, show_reading }

// A source is the cell for poorer milk whose rate the repair copies.
pub type Fault = reversal(rate: Rate, source: Source) | gap(source: Source) | open_gap

pub data Finding { cell: Cell, fault: Fault }

pub fn Finding.needs_repair(self) -> Bool { @fault is not :open_gap }

// The cell is empty, or pays less than one for poorer milk.
spec fn is_faulty(prices: Chart, row: Int, column: Int) -> Bool {
  rate = prices.rates[row][column]
  rate is none or not repair.covers(rate, prices, row, column)
}

spec fn is_listed(found: [Finding], row: Int, column: Int) -> Bool {
  found.any(finding => finding.cell.row == row and finding.cell.column == column)
}

// Lists exactly the faulty cells that come before this one, reading a row at a time.
spec fn lists_faults_before(found: [Finding], prices: Chart, row: Int, column: Int) -> Bool {
  every r in 0..prices.fat.edges.size {
    every c in 0..prices.solids.edges.size {
      is_listed(found, r, c) == (is_faulty(prices, r, c) and (r < row or (r == row and c < column)))
    }
  }
}

// The finding tells the truth about its cell, in the chart as it stands and in the mended one.
spec fn is_true(finding: Finding, prices: Chart, mended: Chart) -> Bool {
  cell = finding.cell
  prices.has(cell) and mended.has(cell) and match finding.fault {
    :reversal(rate, source) => prices.rate_in(cell) == rate
      and rate < source.rate
      and mended.rate_in(cell) == source.rate
      and is_poorer_cell(source, cell, prices)
    :gap(source) => prices.rate_in(cell) is none
      and mended.rate_in(cell) == source.rate
      and is_poorer_cell(source, cell, prices)
    :open_gap => prices.rate_in(cell) is none and mended.rate_in(cell) is none
  }
}

// The source is another cell, with no more fat and no more solids, and it does pay that rate.
spec fn is_poorer_cell(source: Source, cell: Cell, prices: Chart) -> Bool {
  source.cell != cell
    and source.cell.row <= cell.row
    and source.cell.column <= cell.column
    and prices.has(source.cell)
    and prices.rate_in(source.cell) == source.rate
}

spec fn is_before(cell: Cell, row: Int, column: Int) -> Bool {
  cell.row < row or (cell.row == row and cell.column < column)
}

spec fn is_in_order(found: [Finding]) -> Bool {
  every later in 0..found.size {
    every earlier in 0..later {
      is_before(found[earlier].cell, found[later].cell.row, found[later].cell.column)
    }
  }
}

pub fn findings(prices: Chart) -> List<Finding> {
  // Every faulty cell is listed, and no other.
  claim every row in 0..prices.fat.edges.size {
    every column in 0..prices.solids.edges.size {
      is_listed(result, row, column) == is_faulty(prices, row, column)
    }
  }

  // Cells are listed a row at a time, so none is listed twice.
  claim is_in_order(result)

  // Each has the right kind of fault, and its repair is the rate in the repaired chart.
  claim every finding in result { is_true(finding, prices, repair.repaired(prices)) }

  // Something needs repair exactly when better milk earns less somewhere.
  claim result.any(finding => finding.needs_repair()) == not repair.never_falls(prices)

  spec mended = repair.repaired(prices)
  var found = List<Finding>()
  for row, sources in repair.best_sources(prices) {
    invariant lists_faults_before(found, prices, row, 0)

    for column, best in sources {
      invariant lists_faults_before(found, prices, row, column)
      invariant every finding in found {
        is_before(finding.cell, row, column) and is_true(finding, prices, mended)
      }

      if fault_of(prices.rates[row][column], best) is some(fault) {
        found.push(Finding { cell: Cell { row, column }, fault })
      }
    }
  }

  prove if not found.any(finding => finding.needs_repair()) {
    every row in 0..prices.fat.edges.size {
      every column in 0..prices.solids.edges.size {
        if is_listed(found, row, column) { mended.rates[row][column] is none }
      }
    }
  }

  prove every row in 0..prices.fat.edges.size {
    every column in 0..prices.solids.edges.size {
      if mended.rates[row][column] is none {
        repair.covers(prices.rates[row][column], prices, row, column)
      }
    }
  }

  found
}

fn fault_of(own: Rate?, best: Source?) -> Fault? {
  source = best else return :open_gap
  rate = own else return :gap(source)
  if rate < source.rate { :reversal(rate, source) } else { none }
}

pub fn report(prices: Chart, found: [Finding]) -> Text {
  if found.is_empty() { return "No gaps or reversals.\n" }

  var rows: List<List<Text>> = [["Fat", "SNF", "Fault", "Rate", "Repair", "Because"]]
  for finding in found {
    (fat, solids) = show_edges(prices, finding.cell)
    rows.push(match finding.fault {
      :reversal(rate, source) => [
        fat,
        solids,
        "reversal",
        "{rate}",
        "{source.rate}",
        because(prices, source),
      ]
      :gap(source) => [fat, solids, "gap", "-", "{source.rate}", because(prices, source)]
      :open_gap => [fat, solids, "gap", "-", "-", "no poorer milk has a rate"]
    })
  }

  reversals = found.count(finding => finding.fault is :reversal(_, _))
  gaps = found.size - reversals
  repairs = found.count(finding => finding.needs_repair())
  unicode.format_table(rows, [:right, :right, :left, :right, :right])
    + "\n{reversals.with_noun("reversal", "reversals")} and {gaps.with_noun("gap", "gaps")}. "
    + "The smallest repair raises {repairs.with_noun("cell", "cells")}.\n"
}

fn because(prices: Chart, source: Source) -> Text {
  (fat, solids) = show_edges(prices, source.cell)
  "fat {fat}, SNF {solids} earns {source.rate}"
}

fn show_edges(prices: Chart, cell: Cell) -> (Text, Text) {
  (show_reading(prices.fat.edges[cell.row]), show_reading(prices.solids.edges[cell.column]))
}
