// Prices every delivery both ways, and gathers them into a statement for each farmer.
part payroll_spec

import ./chart { Chart }
import ./deliveries { Delivery }
import ./old_pricing { OldPrice }
import ./pricing { Price, TooLarge }
import ./repair
import ./terms { Term, have_own_names }
import ./units { Entry, Milk, Rupees }

pub data Line { delivery: Delivery, old_price: OldPrice, new_price: Price }
pub data Totals { litres: Entry, old_amount: Rupees, new_amount: Rupees }

const no_totals = Totals { litres: 0, old_amount: 0, new_amount: 0 }

fn Totals.plus(self, line: Line) -> Totals {
  Totals {
    litres: @litres.checked_add(line.delivery.milk.litres) else fail TooLarge {},
    old_amount: @old_amount.checked_add(line.old_price.amount) else fail TooLarge {},
    new_amount: @new_amount.checked_add(line.new_price.amount) else fail TooLarge {},
  }
}

spec fn adds_up(totals: Totals, lines: [Line]) -> Bool {
  totals.litres.units == lines.sum(line => line.delivery.milk.litres.units)
    and totals.old_amount.units == lines.sum(line => line.old_price.amount.units)
    and totals.new_amount.units == lines.sum(line => line.new_price.amount.units)
}

pub type Statement { pub readonly lines: List<Line>, pub readonly totals: Totals }
  claim @lines.size > 0
  // Each statement equals the sum of its deliveries, in paise.
  claim adds_up(@totals, @lines)

// The farmer's name, as it was first written.
pub fn Statement.farmer(self) -> Str { @lines[0].delivery.farmer }

pub fn Statement.farmer_key(self) -> Str { @lines[0].delivery.farmer_key }

fn Statement.add(edit self, line: Line) {
  @totals = @totals.plus(line)
  @lines.push(line)
}

pub data Payroll { statements: List<Statement>, totals: Totals }

// The milk of every delivery that's paid, a farmer at a time.
pub fn Payroll.cans(self) -> List<Milk> {
  @statements.flat_map(statement => statement.lines.map(line => line.delivery.milk))
}

// The old price comes from the chart as it stands, and the new one from the repaired chart.
pub fn price_lines(prices: Chart, terms: [Term], register: [Delivery]) -> List<Line> {
  proved require have_own_names(terms)
  claim if succeeds {
    result.size == register.size and every at, line in result {
      line.delivery == register[at]
        and line.new_price.is_right(repair.repaired(prices), terms, line.delivery.milk)
        and line.new_price.adds_up(line.delivery.milk.litres)
    }
  }

  // Each delivery gets its own old price, and not a neighbor's.
  claim if succeeds {
    any old_pricing.price_all(old_chart, asked) returned answers {
      old_chart == prices
        and asked == register
        and answers.size == result.size
        and every at, line in result { line.old_price == answers[at] }
    }
  }

  repaired = repair.repaired(prices)
  old_prices = old_pricing.price_all(prices, register)
  var lines = List<Line>()
  for at, delivery in register {
    new_price = pricing.price(repaired, terms, delivery.milk)
    lines.push(Line { delivery, old_price: old_prices[at], new_price })
  }

  lines
}

// Farmers come in the order of their first deliveries.
pub fn gather(lines: [Line]) -> Payroll {
  // A statement has all of one farmer's deliveries, once each, and nobody else's.
  claim if succeeds {
    every statement in result.statements {
      statement.lines == lines_of(statement.lines[0].delivery.farmer_key, lines)
    }
  }

  // No delivery is left off the statements, and the center pays exactly what they come to.
  claim if succeeds {
    every line in lines {
      result.statements.any(statement => statement.lines.has(line))
    }
  }

  claim if succeeds {
    result.statements.sum(statement => statement.lines.size) == lines.size
  }

  claim if succeeds { adds_up(result.totals, lines) }
  claim if succeeds { come_to(result.statements, result.totals) }

  // No farmer is paid twice.
  claim if succeeds {
    every later, statement in result.statements {
      every earlier in result.statements[..later] {
        earlier.lines[0].delivery.farmer_key != statement.lines[0].delivery.farmer_key
      }
    }
  }

  // Deliveries are only refused if one of the center's totals is too large to hold.
  claim if totals_fit(lines) { never fails }

  var by_farmer = Map<Text, Statement>(), totals = no_totals
  for at, line in lines {
    invariant adds_up(totals, lines[..at])
    invariant by_farmer.values().sum(statement => statement.lines.size) == at
    invariant come_to(by_farmer.values(), totals)
    invariant every earlier in lines[..at] { by_farmer.has(earlier.delivery.farmer_key) }
    invariant every key, statement in by_farmer {
      statement.lines[0].delivery.farmer_key == key
        and statement.lines == lines_of(key, lines[..at])
    }

    totals = totals.plus(line)
    if edit by_farmer.get(line.delivery.farmer_key) is some(statement) {
      statement.add(line)
    } else {
      by_farmer[line.delivery.farmer_key] = Statement {
        lines: [line],
        totals: no_totals.plus(line),
      }
    }
  }

  Payroll { statements: by_farmer.values(), totals }
}
