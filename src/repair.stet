// Finds the smallest upward repair of a chart, which raises each cell to the best rate that's paid
// for milk with no more fat and no more solids.
import ./chart { Cell, Chart }
import ./units { Rate }

// A priced cell of the old chart.
pub data Source { cell: Cell, rate: Rate }

// Orders rates, with a gap below every rate.
pub spec fn at_most(low: Rate?, high: Rate?) -> Bool {
  if low is some(least) { high is some(rate) and least <= rate } else { true }
}

// More fat or more solids never lowers the rate.
pub spec fn never_falls(prices: Chart) -> Bool {
  every row in 0..prices.fat.edges.size {
    every column in 0..prices.solids.edges.size {
      covers(prices.rates[row][column], prices, row, column)
    }
  }
}

// No cell at or below this row and column pays more than `rate`.
pub spec fn covers(rate: Rate?, prices: Chart, row: Int, column: Int) -> Bool {
  every r in 0..prices.fat.edges.size {
    every c in 0..prices.solids.edges.size {
      if r <= row and c <= column { at_most(prices.rates[r][c], rate) }
    }
  }
}

// The charts have the same bands, and no cell of `high` is below its rate in `low`.
pub spec fn is_within(low: Chart, high: Chart) -> Bool {
  low.fat == high.fat and low.solids == high.solids and every row in 0..low.fat.edges.size {
    every column in 0..low.solids.edges.size {
      at_most(low.rates[row][column], high.rates[row][column])
    }
  }
}

// `best` is a cell that pays the most of those at or below this row and column.
spec fn is_best(best: Source?, prices: Chart, row: Int, column: Int) -> Bool {
  covers(best?.rate, prices, row, column)
    and if best is some(source) {
      source.cell.row <= row
        and source.cell.column <= column
        and source.cell.row < prices.fat.edges.size
        and source.cell.column < prices.solids.edges.size
        and prices.rates[source.cell.row][source.cell.column] == source.rate
    } else {
      true
    }
}

pub fn repaired(prices: Chart) -> Chart {
  claim never_falls(result)
  claim is_within(prices, result)

  // Every other repair pays at least as much, in every cell.
  claim every other: Chart {
    if never_falls(other) and is_within(prices, other) { is_within(result, other) }
  }

  rates = best_sources(prices).map(row => row.map(best => best?.rate))
  Chart { fat: prices.fat, solids: prices.solids, rates }
}

// So a center that saves the repaired chart, and pays from it, pays the same new amounts.
pub proof fn a_second_repair_changes_nothing(prices: Chart) {
  claim repaired(repaired(prices)) == repaired(prices)
}

// For each cell, finds the one that pays the most of those at or below it. A cell wins a tie with
// the ones below it.
pub fn best_sources(prices: Chart) -> List<List<Source?>> {
  claim result.size == prices.fat.edges.size
  claim every row, sources in result {
    sources.size == prices.solids.edges.size
      and every column, best in sources { is_best(best, prices, row, column) }
  }

  var rows = List<List<Source?>>()
  var previous: List<Source?> = List.filled(prices.solids.edges.size, none)
  for row in 0..prices.fat.edges.size {
    previous = best_in_row(prices, row, previous)
    rows.push(previous)
  }

  rows
}

fn best_in_row(prices: Chart, row: Size, previous: [Source?]) -> List<Source?> {
  require row < prices.fat.edges.size and previous.size == prices.solids.edges.size
  proved require every column, best in previous { is_best(best, prices, row - 1, column) }
  claim result.size == previous.size
  claim every column, best in result { is_best(best, prices, row, column) }

  var sources = List<Source?>()
  var best: Source? = none
  for column in 0..previous.size {
    own = prices.rates[row][column].map(rate => Source { cell: Cell { row, column }, rate })
    best = higher(own, higher(previous[column], best))
    sources.push(best)
  }

  sources
}

fn higher(first: Source?, second: Source?) -> Source? {
  some(a) = first else return second
  if second is some(b) and b.rate > a.rate { second } else { first }
}
