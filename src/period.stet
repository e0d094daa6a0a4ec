// The days that one payday covers.
import time
import ./deliveries { Delivery }

// Both ends are included, and a missing one leaves that side open.
pub data Period { from: time.Date? = none, to: time.Date? = none }

fn Period.starts_after(self, date: time.Date) -> Bool { @from is some(first) and date < first }
pub fn Period.ends_before(self, date: time.Date) -> Bool { @to is some(last) and last < date }

// The period's deliveries, in the register's order.
pub fn Period.select(self, take register: List<Delivery>) -> List<Delivery> {
  register.retain(delivery => not @starts_after(delivery.date) and not @ends_before(delivery.date))
  register
}
