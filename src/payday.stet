// Settles a period's payroll against the file of dues.
import ./account { Account, Balance, Farmer, Share }
import ./dues { Due }
import ./payroll { Statement }
import ./period { Period }
import ./pricing { TooLarge }

// There's an account for each statement, in the same order, and then for those who only owe.
// `carried` is the next payday's dues.
pub data Payday { accounts: List<Account>, totals: Balance, carried: List<Due> }

pub fn settle(statements: [Statement], given: [Due], days: Period, share: Share) -> Payday {
  owed = given.filter(due => not days.ends_before(due.date))
  later = given.filter(due => days.ends_before(due.date))
  accounts = farmers(statements, owed).map(farmer => farmer.settle(share))
  totals = total(accounts)
  carried = carry(accounts, later)
  Payday { accounts, totals, carried }
}

fn farmers(statements: [Statement], owed: [Due]) -> List<Farmer> {
  var by_key = Map<Text, Farmer>()
  for statement in statements {
    key = statement.farmer_key()
    by_key[key] = Farmer { name: statement.farmer(), key, earned: statement.totals.new_amount }
  }

  for due in owed {
    key = due.farmer_key
    if edit by_key.get(key) is some(farmer) {
      farmer.dues.push(due)
    } else {
      by_key[key] = Farmer { name: due.farmer, key, earned: 0, dues: [due] }
    }
  }

  by_key.values()
}

fn total(accounts: [Account]) -> Balance {
  var sum = Balance {}
  for each in accounts {
    earned = sum.earned.checked_add(each.balance.earned) else fail TooLarge {}
    owed = sum.owed.checked_add(each.balance.owed) else fail TooLarge {}
    sum = Balance { earned, owed, recovered: sum.recovered + each.balance.recovered }
  }

  sum
}

// What's left of the accounts' dues, and the later ones whole, back in the file's order.
fn carry(accounts: [Account], later: [Due]) -> List<Due> {
  var carried = copy later
  for each in accounts { carried.append(each.unpaid()) }
  carried.sort_by_int(due => due.line)
  carried
}
