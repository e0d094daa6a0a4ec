// What a repair adds to the payments. One rate that's typed too high raises the cells for all
// better milk, so the center has to be told.
import ./chart { Chart }
import ./pricing { TooLarge }
import ./repair
import ./terms { Term, have_own_names }
import ./units { Milk, Rupees }

pub data RepairCost { deliveries: Size, amount: Rupees }

// The milk is in a cell that the repair raises or fills.
spec fn is_raised(prices: Chart, milk: Milk) -> Bool {
  repair.repaired(prices).rate(milk.fat, milk.solids) != prices.rate(milk.fat, milk.solids)
}

pub spec fn deliveries_raised(prices: Chart, cans: [Milk]) -> Int {
  cans.count(milk => is_raised(prices, milk))
}

spec fn paise_for_all(prices: Chart, terms: [Term], cans: [Milk]) -> Int {
  cans.sum(milk => pricing.paise_due(prices, terms, milk))
}

// The new total, less what the same deliveries would earn from the chart as it stands.
pub spec fn paise_added(prices: Chart, terms: [Term], cans: [Milk]) -> Int {
  paise_for_all(repair.repaired(prices), terms, cans) - paise_for_all(prices, terms, cans)
}

// `prices` is the chart before its repair.
pub fn of(prices: Chart, terms: [Term], cans: [Milk]) -> RepairCost {
  proved require have_own_names(terms)
  claim if succeeds {
    result.deliveries == deliveries_raised(prices, cans)
      and result.amount.units == paise_added(prices, terms, cans)
      and result.amount >= 0
  }

  // This refuses nothing that could be paid.
  claim if fails {
    cans.any(milk => pricing.is_too_large(repair.repaired(prices), terms, milk))
      or paise_for_all(repair.repaired(prices), terms, cans) > Int.max_value()
  }

  repaired = repair.repaired(prices)
  var count: Size = 0, amount: Rupees = 0
  for at, milk in cans {
    invariant count == deliveries_raised(prices, cans[..at])
    invariant amount.units == paise_added(prices, terms, cans[..at]) and amount >= 0

    if repaired.rate(milk.fat, milk.solids) == prices.rate(milk.fat, milk.solids) { continue }
    added = pricing.price(repaired, terms, milk).amount - pricing.price(prices, terms, milk).amount
    amount = amount.checked_add(added) else fail TooLarge {}
    count += 1
  }

  RepairCost { deliveries: count, amount }
}

pub proof fn ignores_order(prices: Chart, terms: [Term], cans: [Milk], reordered: [Milk]) {
  require is_permutation(cans, reordered)
  claim deliveries_raised(prices, cans) == deliveries_raised(prices, reordered)
    and paise_added(prices, terms, cans) == paise_added(prices, terms, reordered)
}
