// Settles a period's payroll against the file of dues.
part payday_spec

import ./account { Account, Balance, Farmer, Policy }
import ./dues { Due, dues_of, paise_in }
import ./payroll { Statement }
import ./period { Period }
import ./pricing { TooLarge }

// There's an account for each statement, in the same order, and then for those who only owe.
// `carried` is the next payday's dues.
pub data Payday { accounts: List<Account>, totals: Balance, carried: List<Due> }

pub fn settle(statements: [Statement], given: [Due], days: Period, policy: Policy) -> Payday {
  proved require have_own_farmers(statements)

  // Earned is the statement's new amount. Anyone else who's listed has earned nothing, but owes.
  claim if succeeds {
    result.accounts.size >= statements.size and every at, each in result.accounts {
      if statements.get(at) is some(statement) {
        each.farmer == statement.farmer()
          and each.farmer_key == statement.farmer_key()
          and each.balance.earned == statement.totals.new_amount
      } else {
        each.balance.earned == 0 and each.recoveries.size > 0
      }
    }
  }

  // I have one account, with all that I owe, and nothing that's another farmer's or isn't yet owed.
  claim if succeeds { have_own_keys(result.accounts) }
  claim if succeeds {
    every due in owed_in(days, given) {
      result.accounts.any(each => each.farmer_key == due.farmer_key)
    }
  }

  claim if succeeds {
    every each in result.accounts {
      each.settles(dues_of(each.farmer_key, owed_in(days, given)), policy)
    }
  }

  // No paisa is lost or taken twice, for the center or for any farmer.
  claim if succeeds { come_to(result.accounts, result.totals) }
  claim if succeeds {
    paise_in(given) == result.totals.recovered.units + paise_in(result.carried)
  }

  claim if succeeds {
    every each in result.accounts {
      paise_in(dues_of(each.farmer_key, given))
        == each.balance.recovered.units + paise_in(dues_of(each.farmer_key, result.carried))
    }
  }

  // If I earned no more than the spared amount, I'm paid all of it, and my dues are carried whole.
  // If I earned more, I'm paid at least that amount.
  claim if succeeds and policy.spare is some(spare) {
    every each in result.accounts {
      if each.balance.earned <= spare {
        each.balance.to_pay() == each.balance.earned
          and every due in dues_of(each.farmer_key, given) { result.carried.has(due) }
      } else {
        each.balance.to_pay() >= spare
      }
    }
  }

  // A due that isn't yet owed is carried whole, and the file keeps its order.
  claim if succeeds { are_in_file_order(result.carried) }
  claim if succeeds {
    every due in given {
      if days.to is some(last) and due.date > last { result.carried.has(due) }
    }
  }

  // A payday is only refused if one of the center's totals is too large to hold.
  claim if fails {
    paise_in(owed_in(days, given)) > Int.max_value()
      or paise_on_statements(statements) > Int.max_value()
  }

  owed = given.filter(due => not days.ends_before(due.date))
  later = given.filter(due => days.ends_before(due.date))
  accounts = settle_each(farmers(statements, owed), policy)
  totals = total(accounts)
  carried = carry(accounts, later)

  // The claims about what's owed say `owed_in`, which picks the same dues in its own way.
  prove owed == owed_in(days, given)

  // This step is for the claim that no farmer's paisa is lost or taken twice.
  prove every each in accounts {
    paise_in(dues_of(each.farmer_key, given))
      == paise_in(dues_of(each.farmer_key, owed)) + paise_in(dues_of(each.farmer_key, later))
  } by {
    is_owed_or_later(each.farmer_key, given, days)
  }

  // These two are for the claim that a spared farmer's dues are carried whole.
  prove every each in accounts {
    if each.balance.recovered == 0 {
      every due in dues_of(each.farmer_key, owed) { carried.has(due) }
    }
  } by {
    is_carried_whole(each, dues_of(each.farmer_key, owed), policy, carried)
  }

  prove every due in given { owed.has(due) or carried.has(due) }

  Payday { accounts, totals, carried }
}

// Everyone who has a statement or owes something, each with that farmer's own dues.
fn farmers(statements: [Statement], owed: [Due]) -> List<Farmer> {
  proved require have_own_farmers(statements)
  claim start_with_statements(result, statements)
  claim every at, farmer in result {
    every earlier in result[..at] { earlier.key != farmer.key }
  }

  claim every due in owed { result.any(farmer => farmer.key == due.farmer_key) }
  claim every farmer in result { farmer.dues == dues_of(farmer.key, owed) }
  claim every farmer in result { paise_in(farmer.dues) <= paise_in(owed) }
  claim result.sum(farmer => paise_in(farmer.dues)) == paise_in(owed)
  claim result.sum(farmer => farmer.earned.units) == paise_on_statements(statements)

  var by_key = Map<Text, Farmer>()
  for at, statement in statements {
    invariant by_key.size == at and start_with_statements(by_key.values(), statements[..at])
    invariant every known, farmer in by_key { farmer.key == known and farmer.dues.size == 0 }
    invariant by_key.values().sum(farmer => farmer.earned.units)
      == paise_on_statements(statements[..at])

    key = statement.farmer_key()
    by_key[key] = Farmer { name: statement.farmer(), key, earned: statement.totals.new_amount }
  }

  for at, due in owed {
    invariant start_with_statements(by_key.values(), statements)
    invariant every earlier in owed[..at] { by_key.has(earlier.farmer_key) }
    invariant every known, farmer in by_key {
      farmer.key == known and farmer.dues == dues_of(known, owed[..at])
    }

    invariant by_key.values().sum(farmer => paise_in(farmer.dues)) == paise_in(owed[..at])
    invariant by_key.values().sum(farmer => farmer.earned.units) == paise_on_statements(statements)

    key = due.farmer_key
    if edit by_key.get(key) is some(farmer) {
      farmer.dues.push(due)
    } else {
      by_key[key] = Farmer { name: due.farmer, key, earned: 0, dues: [due] }
    }
  }

  by_key.values()
}

fn settle_each(listed: [Farmer], policy: Policy) -> List<Account> {
  claim if succeeds {
    result.size == listed.size
      and every at, farmer in listed { result[at] == farmer.settle(policy) }
  }

  claim if succeeds {
    result.sum(each => each.balance.owed.units) == listed.sum(farmer => paise_in(farmer.dues))
      and result.sum(each => each.balance.earned.units) == listed.sum(farmer => farmer.earned.units)
  }

  claim if fails {
    listed.any(farmer => paise_in(farmer.dues) > Int.max_value())
  }

  listed.map(farmer => farmer.settle(policy))
}

fn total(accounts: [Account]) -> Balance {
  claim if succeeds { come_to(accounts, result) }
  claim if fails {
    accounts.sum(each => each.balance.earned.units) > Int.max_value()
      or accounts.sum(each => each.balance.owed.units) > Int.max_value()
  }

  var sum = Balance {}
  for each in accounts {
    earned = sum.earned.checked_add(each.balance.earned) else fail TooLarge {}
    owed = sum.owed.checked_add(each.balance.owed) else fail TooLarge {}
    sum = Balance { earned, owed, recovered: sum.recovered + each.balance.recovered }
  }

  sum
}

// What's left of the accounts' dues, and the later ones whole, back in the file's order.
fn carry(accounts: [Account], later: [Due]) -> List<Due> {
  proved require have_own_keys(accounts)
  proved require every each in accounts {
    each.adds_up()
      and every recovery in each.recoveries { recovery.due.farmer_key == each.farmer_key }
  }

  claim paise_in(result) + accounts.sum(each => each.balance.recovered.units)
    == paise_in(later) + accounts.sum(each => each.balance.owed.units)
  claim every each in accounts {
    paise_in(dues_of(each.farmer_key, result))
      == paise_in(dues_of(each.farmer_key, later)) + each.balance.still_owed().units
  }

  claim every each in accounts {
    every recovery in each.recoveries { recovery.amount > 0 or result.has(recovery.due) }
  }

  claim every due in later { result.has(due) }
  claim are_in_file_order(result)

  var carried = copy later
  for at, each in accounts {
    invariant paise_in(carried) + accounts[..at].sum(done => done.balance.recovered.units)
      == paise_in(later) + accounts[..at].sum(done => done.balance.owed.units)
    invariant every place, other in accounts {
      paise_in(dues_of(other.farmer_key, carried))
        == paise_in(dues_of(other.farmer_key, later))
          + (if place < at { other.balance.still_owed().units } else { 0 })
    }

    invariant later.is_prefix_of(carried)

    unpaid = each.unpaid()
    prove every due in unpaid { due.farmer_key == each.farmer_key }
    carried.append(unpaid)
  }

  carried.sort_by_int(due => due.line)
  carried
}
