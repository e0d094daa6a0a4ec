import ./chart_file

test "a reversal is raised to the rate of the poorer milk" {
  before = chart_file.read(",8.0,8.5\n4.0,30,33\n4.5,32,31\n")
  expect repaired(before) == chart_file.read(",8.0,8.5\n4.0,30,33\n4.5,32,33\n")
}

test "a rate is carried across gaps, to a cell that isn't its neighbor" {
  before = chart_file.read(",8.0,8.5\n4.0,30,\n4.5,,29\n")
  expect repaired(before) == chart_file.read(",8.0,8.5\n4.0,30,30\n4.5,30,30\n")
}

test "a gap with no rate at or below it stays open" {
  before = chart_file.read(",8.0,8.5\n4.0,,31\n4.5,,33\n")
  expect repaired(before) == before
}

// The slow way: look at every cell at or below this one.
fn model_rate(prices: Chart, row: Int, column: Int) -> Rate? {
  prices.rates[..row + 1].flat_map(rates => rates[..column + 1].filter_map(rate => rate)).max()
}

test "every chart of two rows, three columns and three rates agrees with the slow way" {
  cells: [Str] = ["", "0", "1", "2"]
  for number in 0..4096 {
    picks = List.filled_by(6, place => cells[(number >> (2 * place)) & 3])
    before = chart_file.read(",7,8,9\n3,{picks[..3].join(",")}\n4,{picks[3..].join(",")}")
    after = repaired(before)
    for row in 0..2 {
      for column in 0..3 {
        expect after.rates[row][column] == model_rate(before, row, column)
      }
    }
  }
}
