// Recovers one farmer's dues from a share of what the farmer has earned.
import ./chart { Chart }
import ./dues { Due, paise_in }
import ./pricing { TooLarge }
import ./repair
import ./terms { Term }
import ./units { Milk, Rupees }

// The percentage of a farmer's earnings that the center may keep.
pub type Share = Int where 0 <= it <= 100, "must be a whole number from 0 to 100"

pub type Spare = Rupees where it >= 0, "can't be negative"

// How much the center may recover on a payday. Dues are never taken from the first `spare` rupees
// that a farmer earns.
pub data Policy { share: Share, spare: Spare? = none }

pub fn Policy.spares(self, earned: Rupees) -> Bool { @spare is some(spare) and earned <= spare }

// The most that may be recovered. Taking the whole share from a farmer who's just above the spared
// amount would pay less for better milk.
fn Policy.limit(self, earned: Rupees) -> Rupees {
  whole_share = earned.mul_div(@share, 100, :down) else never
  spare = @spare else return whole_share
  if @spares(earned) { 0 } else { min(whole_share, earned - spare) }
}

// `dues` are those that are owed on this payday.
pub data Farmer { name: Text, key: Text, earned: Rupees, dues: List<Due> = [] } where earned >= 0

pub data Recovery { due: Due, amount: Rupees } where 0 <= amount <= due.amount

pub fn Recovery.left(self) -> Rupees { @due.amount - @amount }

// `rest` is the same due, with just what wasn't recovered.
pub spec fn Recovery.leaves(self, rest: Due) -> Bool {
  rest == Due { ..@due, amount: rest.amount }
    and rest.amount.units + @amount.units == @due.amount.units
}

pub data Balance { earned: Rupees = 0, owed: Rupees = 0, recovered: Rupees = 0 }
  where 0 <= recovered <= earned, recovered <= owed

pub fn Balance.to_pay(self) -> Rupees { @earned - @recovered }
pub fn Balance.still_owed(self) -> Rupees { @owed - @recovered }

// There's a recovery for each owed due, even if it's of nothing, in the order that they were made.
pub data Account { farmer: Text, farmer_key: Text, recoveries: List<Recovery>, balance: Balance }

// The dues that weren't cleared, each with what's left of it.
pub fn Account.unpaid(self) -> List<Due> {
  claim if @adds_up() {
    paise_in(result) == @balance.owed.units - @balance.recovered.units
  }

  claim every due in result { @recoveries.any(recovery => recovery.leaves(due)) }
  claim every recovery in @recoveries {
    recovery.amount == recovery.due.amount or result.any(due => recovery.leaves(due))
  }

  var unpaid = List<Due>()
  for at, recovery in @recoveries {
    invariant paise_in(unpaid) + @recoveries[..at].sum(done => done.amount.units)
      == @recoveries[..at].sum(done => done.due.amount.units)

    if recovery.left() > 0 { unpaid.push(Due { ..recovery.due, amount: recovery.left() }) }
  }

  unpaid
}

// The balance is the sum of the lines that the farmer's statement ends with.
pub spec fn Account.adds_up(self) -> Bool {
  @balance.owed.units == @recoveries.sum(recovery => recovery.due.amount.units)
    and @balance.recovered.units == @recoveries.sum(recovery => recovery.amount.units)
}

// They go by date and then by line, and nothing is taken for one until those before it are cleared.
spec fn are_oldest_first(recoveries: [Recovery]) -> Bool {
  every at, later in recoveries {
    every earlier in recoveries[..at] {
      (earlier.due.date, earlier.due.line) <= (later.due.date, later.due.line)
        and (later.amount == 0 or earlier.amount == earlier.due.amount)
    }
  }
}

// It has just these dues, and recovers them up to the share, rounded down to the paisa, from what's
// earned above any spared amount.
pub spec fn Account.settles(self, owed: [Due], policy: Policy) -> Bool {
  share = @balance.earned.units * policy.share / 100
  excess = max(@balance.earned.units - (policy.spare?.units else 0), 0)
  is_permutation(@recoveries.map(recovery => recovery.due), owed)
    and @balance.owed.units == paise_in(owed)
    and @balance.recovered.units == min(paise_in(owed), min(share, excess))
    and @adds_up()
    and are_oldest_first(@recoveries)
}

pub fn Farmer.settle(self, policy: Policy) -> Account {
  claim if succeeds {
    result.farmer == @name
      and result.farmer_key == @key
      and result.balance.earned == @earned
      and result.settles(@dues, policy)
  }

  // I never lose more than the share, or more than I owe.
  claim if succeeds {
    lost = @earned.units - result.balance.to_pay().units
    100 * lost <= policy.share * @earned.units and lost <= paise_in(@dues)
  }

  claim if fails { paise_in(@dues) > Int.max_value() }

  limit = policy.limit(@earned)
  var recoveries = List<Recovery>(), owed: Rupees = 0, recovered: Rupees = 0
  queue = @dues.sorted_by(due => (due.date, due.line))
  for at, due in queue {
    invariant recoveries.map(recovery => recovery.due) == queue[..at]
    invariant owed.units == paise_in(queue[..at]) and recovered == min(owed, limit)
    invariant recovered.units == recoveries.sum(recovery => recovery.amount.units)
    invariant recovered == limit
      or every recovery in recoveries { recovery.amount == recovery.due.amount }
    invariant are_oldest_first(recoveries)

    owed = owed.checked_add(due.amount) else fail TooLarge {}
    amount = min(due.amount, limit - recovered)
    recovered += amount
    recoveries.push(Recovery { due, amount })
  }

  balance = Balance { earned: @earned, owed, recovered }
  Account { farmer: @name, farmer_key: @key, recoveries, balance }
}

spec fn paise_after_repair(prices: Chart, terms: [Term], cans: [Milk]) -> Int {
  cans.sum(milk => pricing.paise_due(repair.repaired(prices), terms, milk))
}

// With the same dues and policy, a farmer whose every can is as large and as good is paid no less.
pub proof fn better_milk_never_lowers_to_pay(
  prices: Chart,
  terms: [Term],
  policy: Policy,
  poorer: Farmer,
  poorer_cans: [Milk],
  better: Farmer,
  better_cans: [Milk],
) {
  require poorer.dues == better.dues
  require poorer.earned.units == paise_after_repair(prices, terms, poorer_cans)
  require better.earned.units == paise_after_repair(prices, terms, better_cans)
  require poorer_cans.size == better_cans.size and every at, can in better_cans {
    poorer_cans[at].fat <= can.fat
      and poorer_cans[at].solids <= can.solids
      and poorer_cans[at].litres <= can.litres
  }

  claim if poorer.settle(policy) returns less {
    less.balance.to_pay() <= better.settle(policy).balance.to_pay()
  }

  mended = repair.repaired(prices)
  prove every at, can in better_cans {
    pricing.paise_due(mended, terms, poorer_cans[at]) <= pricing.paise_due(mended, terms, can)
  } by {
    pricing.better_milk_never_earns_less(prices, terms, poorer_cans[at], can)
  }
}
