// Recovers one farmer's dues from a share of what the farmer has earned.
import ./dues { Due }
import ./pricing { TooLarge }
import ./units { Rupees }

// The percentage of a farmer's earnings that the center may keep.
pub type Share = Int where 0 <= it <= 100, "must be a whole number from 0 to 100"

// `dues` are those that are owed on this payday.
pub data Farmer { name: Text, key: Text, earned: Rupees, dues: List<Due> = [] } where earned >= 0

pub data Recovery { due: Due, amount: Rupees } where 0 <= amount <= due.amount

pub fn Recovery.left(self) -> Rupees { @due.amount - @amount }

pub data Balance { earned: Rupees = 0, owed: Rupees = 0, recovered: Rupees = 0 }
  where 0 <= recovered <= earned, recovered <= owed

pub fn Balance.to_pay(self) -> Rupees { @earned - @recovered }
pub fn Balance.still_owed(self) -> Rupees { @owed - @recovered }

// There's a recovery for each owed due, even if it's of nothing, in the order that they were made.
pub data Account { farmer: Text, farmer_key: Text, recoveries: List<Recovery>, balance: Balance }

// The dues that weren't cleared, each with what's left of it.
pub fn Account.unpaid(self) -> List<Due> {
  var unpaid = List<Due>()
  for recovery in @recoveries {
    if recovery.left() > 0 { unpaid.push(Due { ..recovery.due, amount: recovery.left() }) }
  }

  unpaid
}

pub fn Farmer.settle(self, share: Share) -> Account {
  limit = @earned.mul_div(share, 100, :down) else never
  var recoveries = List<Recovery>(), owed: Rupees = 0, recovered: Rupees = 0
  for due in @dues.sorted_by(each => (each.date, each.line)) {
    owed = owed.checked_add(due.amount) else fail TooLarge {}
    amount = min(due.amount, limit - recovered)
    recovered += amount
    recoveries.push(Recovery { due, amount })
  }

  balance = Balance { earned: @earned, owed, recovered }
  Account { farmer: @name, farmer_key: @key, recoveries, balance }
}
