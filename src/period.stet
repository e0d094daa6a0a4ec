// The days that one payday covers.
import time
import ./chart { Chart }
import ./deliveries { Delivery }
import ./dues { Due }
import ./pricing
import ./terms { Term }

// Both ends are included, and a missing one leaves that side open.
pub data Period { from: time.Date? = none, to: time.Date? = none }

fn Period.starts_after(self, date: time.Date) -> Bool { @from is some(first) and date < first }
pub fn Period.ends_before(self, date: time.Date) -> Bool { @to is some(last) and last < date }

// Claims use this and not the two tests above, so that one slip can't change both sides.
pub spec fn Period.covers(self, date: time.Date) -> Bool {
  (@from else date) <= date <= (@to else date)
}

// The period's deliveries, in the register's order.
pub fn Period.select(self, take register: List<Delivery>) -> List<Delivery> {
  claim result == (old register).filter(delivery => @covers(delivery.date))

  register.retain(delivery => not @starts_after(delivery.date) and not @ends_before(delivery.date))
  register
}

// The date of each row that isn't paid or owed. A due from before the period is still owed.
pub data LeftOut { early: List<time.Date>, late: List<time.Date>, late_dues: List<time.Date> }

pub fn Period.left_out(self, register: [Delivery], given: [Due]) -> LeftOut {
  spec days = register.map(delivery => delivery.date)
  claim result.early == days.filter(date => date < (@from else date))
    and result.late == days.filter(date => date > (@to else date))
    and result.late_dues == given.map(due => due.date).filter(date => date > (@to else date))

  // Each delivery is paid or counted, and only once, unless the period ends before it starts.
  claim (@from is some(first) and @to is some(last) and last < first)
    or result.early.size + register.count(delivery => @covers(delivery.date)) + result.late.size
      == register.size

  // Likewise, each due is owed or counted.
  claim given.count(due => due.date <= (@to else due.date)) + result.late_dues.size == given.size

  LeftOut {
    early: register.map(delivery => delivery.date).filter(date => @starts_after(date)),
    late: register.map(delivery => delivery.date).filter(date => @ends_before(date)),
    late_dues: given.map(due => due.date).filter(date => @ends_before(date)),
  }
}

spec fn paise_for_farmer(
  prices: Chart,
  terms: [Term],
  farmer_key: Text,
  register: [Delivery],
) -> Int {
  register.sum(each => if each.farmer_key == farmer_key {
    pricing.paise_due(prices, terms, each.milk)
  } else {
    0
  })
}

// Periods that meet end to end earn a farmer exactly what the whole span does.
pub proof fn periods_add_up(
  prices: Chart,
  terms: [Term],
  farmer_key: Text,
  register: List<Delivery>,
  first: Period,
  second: Period,
) {
  require first.to is some(end)
    and second.from is some(start)
    and end.plus_days(1) == start
    and first.covers(end)
    and second.covers(start)

  claim paise_for_farmer(prices, terms, farmer_key, first.select(register))
      + paise_for_farmer(prices, terms, farmer_key, second.select(register))
    == paise_for_farmer(
      prices,
      terms,
      farmer_key,
      Period { from: first.from, to: second.to }.select(register),
    )
}
