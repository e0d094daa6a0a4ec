// The two-way price chart.
import ./bands { Bands }
import ./units { Percent, Rate }

pub data Cell { row: Size, column: Size }

// There's a row of rates for each band of fat, and a column for each band of solids (SNF). A cell
// with no rate is a gap.
pub data Chart { fat: Bands, solids: Bands, rates: List<List<Rate?>> }
  where rates.size == fat.edges.size and every row in rates { row.size == solids.edges.size }

// Returns none for milk that's below the chart.
pub fn Chart.find_cell(self, fat: Percent, solids: Percent) -> Cell? {
  Cell { row: try @fat.find(fat), column: try @solids.find(solids) }
}

// Returns none for milk that's below the chart or in a gap.
pub fn Chart.rate(self, fat: Percent, solids: Percent) -> Rate? {
  // Milk that's exactly on a cell's two edges gets that cell's rate.
  claim every row, fat_edge in @fat.edges {
    every column, solids_edge in @solids.edges {
      if fat == fat_edge and solids == solids_edge { result == @rates[row][column] }
    }
  }

  cell = try @find_cell(fat, solids)
  @rates[cell.row][cell.column]
}
