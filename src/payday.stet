// Settles a period's payroll against the file of dues.
import ./account { Account, Balance, Farmer, Share }
import ./dues { Due }
import ./payroll { Statement }
import ./period { Period }
import ./pricing { TooLarge }

// There's an account for each statement, in the same order, and then for those who only owe.
pub data Payday { accounts: List<Account>, totals: Balance }

pub fn settle(statements: [Statement], given: [Due], days: Period, share: Share) -> Payday {
  owed = given.filter(due => not days.ends_before(due.date))
  accounts = farmers(statements, owed).map(farmer => farmer.settle(share))
  totals = total(accounts)
  Payday { accounts, totals }
}

fn farmers(statements: [Statement], owed: [Due]) -> List<Farmer> {
  var by_key = Map<Text, Farmer>()
  for statement in statements {
    key = statement.farmer_key()
    by_key[key] = Farmer { name: statement.farmer(), key, earned: statement.totals.new_amount }
  }

  for due in owed {
    key = due.farmer_key
    if edit by_key.get(key) is some(farmer) {
      farmer.dues.push(due)
    } else {
      by_key[key] = Farmer { name: due.farmer, key, earned: 0, dues: [due] }
    }
  }

  by_key.values()
}

fn total(accounts: [Account]) -> Balance {
  var sum = Balance {}
  for each in accounts {
    earned = sum.earned.checked_add(each.balance.earned) else fail TooLarge {}
    owed = sum.owed.checked_add(each.balance.owed) else fail TooLarge {}
    sum = Balance { earned, owed, recovered: sum.recovered + each.balance.recovered }
  }

  sum
}
