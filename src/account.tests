fn account_for(earned: Rupees, rows: Str, share: Share = 50) -> Account {
  owed = dues.read("date,farmer,item,amount\n{rows}")
  Farmer { name: "A", key: "a", earned, dues: owed }.settle(share)
}

test "the share is rounded down to the paisa" {
  advance = "2027-01-01,A,Advance,1250"
  expect account_for(445.85, advance).balance.recovered == 222.92
  expect account_for(445.85, advance).balance.to_pay() == 222.93
  expect account_for(0.01, advance, 99).balance.recovered == 0
  expect account_for(445.85, advance, 0).balance.recovered == 0
  expect account_for(445.85, advance, 100).balance.to_pay() == 0
}

test "no more is recovered than is owed" {
  expect account_for(340, "2027-01-01,A,Vet,60").balance
    == Balance { earned: 340, owed: 60, recovered: 60 }
  expect account_for(340, "").balance == Balance { earned: 340 }
}

test "the oldest due is recovered first, with ties in the file's order" {
  rows = """
    2027-02-01,A,Advance,5
    2027-01-10,A,Vet,30
    2027-01-10,A,Feed,20
    2026-12-31,A,Salt,15
    """
  settled = account_for(100, rows)
  expect settled.recoveries.map(each => "{each.due.item} {each.amount} {each.left()}")
    == ["Salt 15.00 0.00", "Vet 30.00 0.00", "Feed 5.00 15.00", "Advance 0.00 5.00"]
  expect settled.balance.still_owed() == 20
}

test "the largest amounts are exact, and a total beyond them is refused" {
  most = Rupees.units(Int.max_value())
  row = "2027-01-01,A,Advance,{most}\n"
  expect account_for(most, row, 99).balance.recovered == 91311383164862280.48
  expect account_for(most, row, 100).balance.still_owed() == 0
  expect account_for(most, "{row}2027-01-01,A,Salt,0.01") fails TooLarge {}
}
