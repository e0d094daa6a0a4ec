// The one route from a center's books to its payments. `pay`, `statements`, `payout` and `carry`
// all get their earnings from `Books.price`, and those that take dues then call `Earnings.settle`.
import ./account { Policy }
import ./chart { Chart }
import ./deliveries { Delivery }
import ./dues { Due }
import ./payday { Payday, have_own_farmers }
import ./payroll { Payroll }
import ./period { Period }
import ./repair_cost
import ./report
import ./terms { Term, have_own_names }
import ./units { Milk, Rupees }

// `prices` is the chart before its repair, and `register` may go beyond the period.
pub type Books {
  pub readonly prices: Chart,
  pub readonly terms: List<Term>,
  pub readonly register: List<Delivery>,
  pub readonly days: Period,
}
  claim have_own_names(@terms)

pub fn Books.new(
  take prices: Chart,
  take terms: List<Term>,
  take register: List<Delivery>,
  days: Period,
) -> Books {
  proved require have_own_names(terms)

  Books { prices, terms, register, days }
}

// A period's payroll, with the chart and the terms that it was priced by.
pub type Earnings {
  pub readonly prices: Chart,
  pub readonly terms: List<Term>,
  pub readonly days: Period,
  pub readonly payroll: Payroll,
}
  claim have_own_names(@terms) and have_own_farmers(@payroll.statements)

// What farmers owe, and how much of it the center may recover.
pub data Ledger { dues: List<Due>, policy: Policy }

pub fn Books.price(take self) -> Earnings {
  // The statements have the milk of each of the period's deliveries once, and no other.
  claim if succeeds {
    is_permutation(result.payroll.cans(), (old self).cans_in_period())
  }

  Books { prices, terms, register, days } = take self
  selected = days.select(register)
  lines = payroll.price_lines(prices, terms, selected)
  _ = take selected  // Free it before the statements make another copy of every delivery.
  priced = payroll.gather(lines)
  prove lines.map(line => line.delivery.milk) == (old self).cans_in_period()
  proof payroll.has_the_same_cans(priced, lines)
  Earnings { prices, terms, days, payroll: priced }
}

pub fn Earnings.settle(self, ledger: Ledger) -> Payday {
  payday.settle(@payroll.statements, ledger.dues, @days, ledger.policy)
}

// Also returns the lines that follow the table of `pay` or `payout`. `price` leaves them out, so
// that `statements` and `carry` don't spend time on them.
pub fn Books.price_with_notices(take self, given: [Due]) -> (Earnings, Text) {
  spec delivered = (old self).cans_in_period()
  spec count = repair_cost.deliveries_raised(old @prices, delivered)
  spec paise = repair_cost.paise_added(old @prices, old @terms, delivered)

  // The cost comes first, if a delivery is paid from a repaired cell. What's left out is last. This
  // has its own wording of the cost, so that one slip can't change both sides.
  claim if succeeds {
    cost = Rupees.units(paise)
    counted = count.with_noun("delivery", "deliveries")
    notice = "Repaired cells add Rs {cost} to the new total, on {counted}. Run audit to see them."
    ending = report.left_out_notice((old @days).left_out(old @register, given))
    result.1 == (if count == 0 { "" } else { "\n{notice}\n" }) + ending
  }

  // A repair is never shown as a saving.
  claim if succeeds { paise >= 0 }

  left_out = report.left_out_notice(@days.left_out(@register, given))
  earnings = @price()
  cans = earnings.payroll.cans()
  added = repair_cost.of(earnings.prices, earnings.terms, cans)
  proof repair_cost.ignores_order(earnings.prices, earnings.terms, cans, delivered)
  (earnings, report.repair_notice(added) + left_out)
}

spec fn Books.cans_in_period(self) -> [Milk] {
  @register.filter(delivery => @days.covers(delivery.date)).map(delivery => delivery.milk)
}
