// The new price of a delivery: its cell's rate, plus incentives, less deductions.
import ./chart { Chart }
import ./repair
import ./terms { Kind, Term, have_own_names }
import ./units { Litres, Milk, Rate, Rupees }

// All but the amount are per litre. `deductions` is what was taken, which may be less than is due.
pub data Price { chart_rate: Rate?, incentives: Rate, deductions: Rate, rate: Rate, amount: Rupees }

// An amount has more paise than 64 bits can hold.
pub data TooLarge {}

spec fn paise_for(terms: [Term], kind: Kind, milk: Milk) -> Int {
  claim result >= 0

  terms.sum(term => if term.kind == kind and term.is_due(milk) { term.per_litre.units } else { 0 })
}

spec fn paise_per_litre(prices: Chart, terms: [Term], milk: Milk) -> Int {
  rate = prices.rate(milk.fat, milk.solids) else return 0
  max(rate.units + paise_for(terms, :incentive, milk) - paise_for(terms, :deduction, milk), 0)
}

// The litres times the rate, to the nearest paisa. A half goes to the farmer.
pub spec fn paise_due(prices: Chart, terms: [Term], milk: Milk) -> Int {
  claim result >= 0

  (paise_per_litre(prices, terms, milk) * milk.litres.units + 50) / 100
}

// Every figure is the one that the chart and the terms give for this milk.
pub spec fn Price.is_right(self, prices: Chart, terms: [Term], milk: Milk) -> Bool {
  @chart_rate == prices.rate(milk.fat, milk.solids)
    and @rate.units == paise_per_litre(prices, terms, milk)
    and @amount.units == paise_due(prices, terms, milk)
    and if @chart_rate is some(rate) {
      @incentives.units == paise_for(terms, :incentive, milk)
        and @deductions.units
          == min(paise_for(terms, :deduction, milk), rate.units + @incentives.units)
    } else {
      @incentives == 0 and @deductions == 0
    }
}

// What a farmer can check by hand, from the row alone: Chart + Plus - Less = Rate, and Rate times
// Litres is within half a paisa of the amount. An exact half is never the farmer's loss.
pub spec fn Price.adds_up(self, litres: Litres) -> Bool {
  (@chart_rate?.units else 0) + @incentives.units - @deductions.units == @rate.units
    and -50 < 100 * @amount.units - @rate.units * litres.units <= 50
}

pub spec fn is_too_large(prices: Chart, terms: [Term], milk: Milk) -> Bool {
  prices.rate(milk.fat, milk.solids) is some(rate)
    and (rate.units + paise_for(terms, :incentive, milk) > Int.max_value()
      or paise_for(terms, :deduction, milk) > Int.max_value()
      or paise_due(prices, terms, milk) > Int.max_value())
}

pub fn price(prices: Chart, terms: [Term], milk: Milk) -> Price {
  // Nobody is charged twice under one name, or with no reason given.
  proved require have_own_names(terms)

  claim if succeeds { result.is_right(prices, terms, milk) }
  claim if succeeds { result.adds_up(milk.litres) }

  // Nobody owes money for bringing milk.
  claim if succeeds { result.amount >= 0 }

  // Milk is only refused if one of its figures is too large to hold.
  claim if fails { is_too_large(prices, terms, milk) }

  chart_rate = prices.rate(milk.fat, milk.solids)
    else return Price { chart_rate: none, incentives: 0, deductions: 0, rate: 0, amount: 0 }

  incentives = total(terms, :incentive, milk)
  earned = chart_rate.checked_add(incentives) else fail TooLarge {}
  deductions = min(total(terms, :deduction, milk), earned)
  rate = earned - deductions
  amount = rate.mul(milk.litres, :half_up) else fail TooLarge {}
  Price { chart_rate, incentives, deductions, rate, amount }
}

fn total(terms: [Term], kind: Kind, milk: Milk) -> Rate {
  claim if succeeds { result.units == paise_for(terms, kind, milk) }
  claim fails == (paise_for(terms, kind, milk) > Int.max_value())

  var sum: Rupees = 0
  for term in terms {
    if term.kind == kind and term.applies_to(milk) {
      sum = sum.checked_add(term.per_litre) else fail TooLarge {}
    }
  }

  sum
}

// With any chart once it's repaired, and any terms, more or better milk is never paid less.
pub proof fn better_milk_never_earns_less(
  prices: Chart,
  terms: [Term],
  poorer: Milk,
  better: Milk,
) {
  require poorer.fat <= better.fat and poorer.solids <= better.solids
  require poorer.litres <= better.litres

  claim paise_due(repair.repaired(prices), terms, poorer)
    <= paise_due(repair.repaired(prices), terms, better)

  mended = repair.repaired(prices)

  // The chart's rate doesn't fall.
  prove repair.at_most(
    mended.rate(poorer.fat, poorer.solids),
    mended.rate(better.fat, better.solids),
  )

  // The incentives don't shrink.
  prove paise_for(terms, :incentive, poorer) <= paise_for(terms, :incentive, better)

  // The deductions don't grow.
  prove paise_for(terms, :deduction, poorer) >= paise_for(terms, :deduction, better)

  // So a litre earns no less, and there are no fewer litres.
  prove 0 <= paise_per_litre(mended, terms, poorer) <= paise_per_litre(mended, terms, better)
}
