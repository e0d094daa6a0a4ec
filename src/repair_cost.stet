// What a repair adds to the payments. One rate that's typed too high raises the cells for all
// better milk, so the center has to be told.
import ./chart { Chart }
import ./deliveries { Delivery }
import ./pricing
import ./repair
import ./terms { Term }
import ./units { Milk }

// The milk is in a cell that the repair raises or fills.
spec fn is_raised(prices: Chart, milk: Milk) -> Bool {
  repair.repaired(prices).rate(milk.fat, milk.solids) != prices.rate(milk.fat, milk.solids)
}

pub spec fn deliveries_raised(prices: Chart, register: [Delivery]) -> Int {
  register.count(delivery => is_raised(prices, delivery.milk))
}

spec fn paise_for_all(prices: Chart, terms: [Term], register: [Delivery]) -> Int {
  register.sum(delivery => pricing.paise_due(prices, terms, delivery.milk))
}

// The new total, less what the same deliveries would earn from the chart as it stands.
pub spec fn paise_added(prices: Chart, terms: [Term], register: [Delivery]) -> Int {
  paise_for_all(repair.repaired(prices), terms, register) - paise_for_all(prices, terms, register)
}
