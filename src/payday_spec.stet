// The terms that a payday's claims use.
part of payday

spec fn owed_in(days: Period, given: [Due]) -> [Due] {
  given.filter(due => due.date <= (days.to else due.date))
}

pub spec fn have_own_farmers(statements: [Statement]) -> Bool {
  every at, statement in statements {
    every earlier in statements[..at] { earlier.farmer_key() != statement.farmer_key() }
  }
}

// Each statement's farmer has the account at the same position.
pub spec fn are_paired(statements: [Statement], accounts: [Account]) -> Bool {
  accounts.size >= statements.size
    and every at, statement in statements { accounts[at].farmer_key == statement.farmer_key() }
}

spec fn have_own_keys(accounts: [Account]) -> Bool {
  every at, each in accounts {
    every earlier in accounts[..at] { earlier.farmer_key != each.farmer_key }
  }
}

spec fn come_to(accounts: [Account], totals: Balance) -> Bool {
  accounts.sum(each => each.balance.earned.units) == totals.earned.units
    and accounts.sum(each => each.balance.owed.units) == totals.owed.units
    and accounts.sum(each => each.balance.recovered.units) == totals.recovered.units
}

spec fn are_in_file_order(carried: [Due]) -> Bool {
  every at in 1..carried.size { carried[at - 1].line <= carried[at].line }
}

spec fn paise_on_statements(statements: [Statement]) -> Int {
  statements.sum(statement => statement.totals.new_amount.units)
}

// The list starts with each statement's farmer and new amount, in the statements' order. Anyone
// after them has earned nothing, but owes something.
spec fn start_with_statements(listed: [Farmer], statements: [Statement]) -> Bool {
  listed.size >= statements.size and every at, farmer in listed {
    if statements.get(at) is some(statement) {
      farmer.name == statement.farmer()
        and farmer.key == statement.farmer_key()
        and farmer.earned == statement.totals.new_amount
    } else {
      farmer.earned == 0 and farmer.dues.size > 0
    }
  }
}

// Splitting a farmer's dues at the period's end loses none of them.
proof fn is_owed_or_later(farmer_key: Text, given: [Due], days: Period) {
  claim paise_in(dues_of(farmer_key, given))
    == paise_in(dues_of(farmer_key, given.filter(due => not days.ends_before(due.date))))
      + paise_in(dues_of(farmer_key, given.filter(due => days.ends_before(due.date))))
}

// If nothing is recovered in all, then nothing is for any one due.
proof fn is_carried_whole(settled: Account, owed: [Due], policy: Policy, carried: [Due]) {
  require settled.settles(owed, policy)
  require every recovery in settled.recoveries { recovery.amount > 0 or carried.has(recovery.due) }
  claim if settled.balance.recovered == 0 {
    every due in owed { carried.has(due) }
  }
}
