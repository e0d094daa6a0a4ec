fn account_for(earned: Rupees, rows: Str, share: Share = 50, spare: Spare? = none) -> Account {
  owed = dues.read("date,farmer,item,amount\n{rows}")
  Farmer { name: "A", key: "a", earned, dues: owed }.settle(Policy { share, spare })
}

test "the share is rounded down to the paisa" {
  advance = "2027-01-01,A,Advance,1250"
  expect account_for(445.85, advance).balance.recovered == 222.92
  expect account_for(445.85, advance).balance.to_pay() == 222.93
  expect account_for(0.01, advance, 99).balance.recovered == 0
  expect account_for(445.85, advance, 0).balance.recovered == 0
  expect account_for(445.85, advance, 100).balance.to_pay() == 0
}

test "no more is recovered than is owed" {
  expect account_for(340, "2027-01-01,A,Vet,60").balance
    == Balance { earned: 340, owed: 60, recovered: 60 }
  expect account_for(340, "").balance == Balance { earned: 340 }
}

test "the oldest due is recovered first, with ties in the file's order" {
  rows = """
    2027-02-01,A,Advance,5
    2027-01-10,A,Vet,30
    2027-01-10,A,Feed,20
    2026-12-31,A,Salt,15
    """
  settled = account_for(100, rows)
  expect settled.recoveries.map(each => "{each.due.item} {each.amount} {each.left()}")
    == ["Salt 15.00 0.00", "Vet 30.00 0.00", "Feed 5.00 15.00", "Advance 0.00 5.00"]
  expect settled.balance.still_owed() == 20
}

test "the largest amounts are exact, and a total beyond them is refused" {
  most = Rupees.units(Int.max_value())
  row = "2027-01-01,A,Advance,{most}\n"
  expect account_for(most, row, 99).balance.recovered == 91311383164862280.48
  expect account_for(most, row, 100).balance.still_owed() == 0
  expect account_for(most, "{row}2027-01-01,A,Salt,0.01") fails TooLarge {}
}

const feed_bill = "2026-12-20,A,Feed,400"

test "nothing is recovered from a farmer who earns the spared amount or less" {
  earned: Rupees = each(0, 0.01, 170, 199.99, 200)
  settled = account_for(earned, feed_bill, each(0, 50, 100), 200)
  expect settled.balance == Balance { earned, owed: 400 }
  expect settled.unpaid() == dues.read("date,farmer,item,amount\n{feed_bill}")
}

test "a farmer who earns a little more repays only the excess" {
  expect account_for(200.01, feed_bill, spare: 200).balance.recovered == 0.01
  expect account_for(210, feed_bill, spare: 200).balance.recovered == 10
  expect account_for(399.98, feed_bill, spare: 200).balance.recovered == 199.98
  expect account_for(500, feed_bill, 100, 200).balance.recovered == 300
}

test "a farmer who's left with the spared amount anyway repays as usual" {
  expect account_for(400.02, feed_bill, spare: 200).balance.recovered == 200.01
  expect account_for(210, feed_bill, 1, 200).balance.recovered == 2.10
  expect account_for(210, "2027-01-01,A,Salt,6", spare: 200).balance.recovered == 6
}

test "one more paisa earned never lowers To pay, on either side of the spared amount" {
  share: Share = each(0, 1, 33, 50, 99, 100)
  paid = List.filled_by(
    100,
    paise => account_for(Rupees.units(paise), feed_bill, share, 0.30).balance.to_pay(),
  )
  expect paid.is_sorted()
}

test "the largest amount can be spared" {
  most = Rupees.units(Int.max_value())
  expect account_for(each(0, most), feed_bill, 100, most).balance.recovered == 0
  expect account_for(most, feed_bill, 100, most - 0.01).balance.recovered == 0.01
}
