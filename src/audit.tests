import ./chart_file

test "a repair names a cell that has the rate, and not a neighbor that's only repaired to it" {
  source = Source { cell: Cell { row: 0, column: 1 }, rate: 30 }
  expect findings(chart_file.read(",7,8,9\n4,,30,\n5,,29.99,30")) == [
    Finding { cell: Cell { row: 0, column: 0 }, fault: :open_gap },
    Finding { cell: Cell { row: 0, column: 2 }, fault: :gap(source) },
    Finding { cell: Cell { row: 1, column: 0 }, fault: :open_gap },
    Finding { cell: Cell { row: 1, column: 1 }, fault: :reversal(29.99, source) },
  ]
}

fn summary(chart: Str) -> Text {
  prices = chart_file.read(chart)
  report(prices, findings(prices)).lines().last() else ""
}

test summary {
  ",8\n4,0"               => "No gaps or reversals."
  ",8,9\n4,,"             => "0 reversals and 2 gaps. The smallest repair raises 0 cells."
  ",8,9\n4,0,"            => "0 reversals and 1 gap. The smallest repair raises 1 cell."
  ",8,9\n4,0.01,0"        => "1 reversal and 0 gaps. The smallest repair raises 1 cell."
  ",7,8,9\n4,,3,2\n5,,1," => "2 reversals and 3 gaps. The smallest repair raises 3 cells."
}
