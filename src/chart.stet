// The two-way price chart.
import ./bands { Bands }
import ./units { Percent, Rate }

pub data Cell { row: Size, column: Size }

// There's a row of rates for each band of fat, and a column for each band of solids (SNF). A cell
// with no rate is a gap.
pub data Chart { fat: Bands, solids: Bands, rates: List<List<Rate?>> }
  where rates.size == fat.edges.size and every row in rates { row.size == solids.edges.size }

pub spec fn Chart.has(self, cell: Cell) -> Bool {
  cell.row < @fat.edges.size and cell.column < @solids.edges.size
}

pub spec fn Chart.rate_in(self, cell: Cell) -> Rate? {
  require @has(cell)

  @rates[cell.row][cell.column]
}

// Returns none for milk that's below the chart or in a gap.
pub fn Chart.rate(self, fat: Percent, solids: Percent) -> Rate? {
  // Milk that's exactly on a cell's two edges gets that cell's rate.
  claim every row, fat_edge in @fat.edges {
    every column, solids_edge in @solids.edges {
      if fat == fat_edge and solids == solids_edge { result == @rates[row][column] }
    }
  }

  // So does all other milk in the cell, and milk that's below the chart gets no rate.
  claim every row in 0..@fat.edges.size {
    every column in 0..@solids.edges.size {
      if @fat.holds(row, fat) and @solids.holds(column, solids) { result == @rates[row][column] }
    }
  }

  claim if @fat.edges.all(edge => fat < edge) or @solids.edges.all(edge => solids < edge) {
    result is none
  }

  row = try @fat.find(fat)
  column = try @solids.find(solids)
  @rates[row][column]
}
