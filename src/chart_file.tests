import ./repair

test "a chart is read with its gaps, and looked up by exact bands" {
  prices = read("\u{feff}fat/snf, 8.0, 8.5\r\n4.0,32, \r\n,,\r\n4.1, 33.00,35.5\r\n")
  expect prices.rate(4.0999, 8.4999) == 32.00
  expect prices.rate(4.1, 8.0) == 33.00
  expect prices.rate(9, 12) == 35.50
  expect prices.rate(4.0, 8.5) is none
  expect prices.rate(3.9, 8.5) is none
  expect prices.rate(4.1, 7.9) is none
}

test "a blank row is ignored wherever it is, and counts toward the line number" {
  blank = each(",,", ",", ",,,,", " ", "\"\",\"\"")
  expect read("{blank}\n,8,9\n{blank}\n4,1,\n{blank}") == read(",8,9\n4,1,")
  expect read("{blank}\n,8,x") fails InvalidChart { line: 2, column: 3, problem: :bad_edge }
  expect read(blank) fails InvalidChart { problem: :no_bands, .. }
}

test "a chart with no bands is refused" {
  expect read(each("", "fat\n4.0\n", "fat,8.0\n")) fails InvalidChart { problem: :no_bands, .. }
}

test "edges must be percentages that rise" {
  expect read(",8,x\n4,1,1") fails InvalidChart { line: 1, column: 3, problem: :bad_edge }
  expect read(",8\n101,1") fails InvalidChart { line: 2, column: 1, problem: :bad_edge }
  expect read(",8,8.0\n4,1,1") fails InvalidChart { line: 1, column: 3, problem: :edge_order }
  expect read(",8\n4,1\n3,1") fails InvalidChart { line: 3, column: 1, problem: :edge_order }
}

test "a rate is never rounded or guessed" {
  rate = each("-1", "32.005", "Rs 32", "1e30")
  expect read(",8\n4,{rate}") fails InvalidChart { line: 2, column: 2, problem: :bad_rate }
}

test "a row that's short or long is refused" {
  expect read(",8,9\n4,1") fails InvalidChart { line: 2, column: 3, problem: :row_length }
  expect read(",8,9\n4,1,2,3") fails InvalidChart { line: 2, column: 4, problem: :row_length }
}

test "the corner's label may take two lines" {
  expect read("\"SNF, across\nfat, down\",8,9\n4,30,31") == read(",8,9\n4,30,31")
}

test "wherever two quotes stray into a chart, it's refused or read as it was" {
  text = "fat,8,9\n4,30,31\n5,32,33\n"
  for close in 0..=text.size {
    for open in 0..close {
      prices = read("{text[..open]}\"{text[open..close]}\"{text[close..]}") catch _ { continue }
      expect prices == read(text)
    }
  }
}

test "a chart that's written reads back the same" (edges: List<Percent>, cells: [Rate?; 7]) {
  var bands = Bands.new()
  for edge in (edges + [100]).sorted() { _ = bands.add(edge) }
  size = bands.edges.size
  rates = List.filled_by(size, row => List.filled_by(size, column => cells[(row * 3 + column) % 7]))
  prices = Chart { fat: bands, solids: bands, rates }
  expect read(write(prices)) == prices
}

test "the finest edges and the largest rate are written in full" {
  text = "fat/snf,0.0,0.0001,10.0,99.9999,100.0\n0.0,,,,,\n4.125,0.00,0.01,,100.00,92233720368547758.07\n"
  expect write(read(text)) == text
}

test "an edge is written in its short form, whatever its decimal places" {
  whole = each(0, 8, 10, 99)
  for fraction in 0..10_000 {
    edge = Reading.units(whole * 10_000 + fraction)
    expect edge_text(edge) == show_reading(edge)
  }
}

test "a damaged chart is refused or repaired, without a panic" (position: u16, new_byte: u8?) {
  var input = copy "fat,8.0,8.5\n4.0,,33.10\n4.5,32,31\n".bytes
  index = Int(position) % input.size
  if new_byte is some(byte) { input[index] = byte } else { input.truncate(index) }
  prices = read(input.utf8_lossy()) catch _ { return }
  mended = repair.repaired(prices)
  expect read(write(mended)) == mended
}
