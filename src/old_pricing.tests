// These tests call the real Python module, unless they set its answer.
import ./chart_file
import ./old_module { FloatPrice }

fn old_price(litres_fat_clr: Str) -> OldPrice {
  prices = chart_file.read(",8.0,8.5\n4.0,32.30,\n4.1,33.00,35.00\n")
  register = deliveries.read("date,farmer,litres,fat,clr\n2027-01-01,A,{litres_fat_clr}")
  price_all(prices, register)[0]
}

test "the old lookup is right in the middle of a band" {
  expect old_price("10,4.25,30") == OldPrice { rate: 35, amount: 350 }
}

test "the old lookup misses the edge at 4.1, and drops a paisa" {
  expect old_price("1,4.1,28") == OldPrice { rate: 32.30, amount: 32.29 }
}

test "the old lookup pays nothing in a gap or below the chart" {
  expect old_price(each("10,4.0,30", "10,3.9,30")) == OldPrice { rate: 0, amount: 0 }
}

test "a price that's missing or makes no sense isn't used" {
  negative = FloatPrice { rate: 1.0, amount: -1.0 }
  OldModule.price.answer_next(each(:ok([]), :ok([negative]), :malformed))
  expect old_price("1,4,28") fails BadAnswer {}
}

test "a rate or an amount that isn't a number is the module's fault" {
  (rate, amount) = each((F64.nan(), 1.0), (1.0, F64.nan()))
  OldModule.price.answer_next(:ok([FloatPrice { rate, amount }]))
  expect old_price("1,4,28") fails BadAnswer {}
}

test "a float's error doesn't cost an old price another paisa" {
  OldModule.price.answer_next(:ok([
    FloatPrice { rate: 32.29999999999999, amount: 32.30000000000001 },
  ]))
  expect old_price("1,4,28") == OldPrice { rate: 32.30, amount: 32.30 }
}
