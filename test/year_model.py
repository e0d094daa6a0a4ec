"""A plain model of what the program should print, for full_year.py.

It works in exact fractions from README.md's rules, and shares no code with the program. The old
payments come from calling the older Python module directly. Amounts and rates are in paise.
"""
import os
import sys
from collections import namedtuple
from fractions import Fraction
from functools import cache
from math import floor

sys.path.append(os.path.join(os.path.dirname(__file__), "..", "old"))
import milk_rates

# These are the only terms that the model knows. `statement_row` applies them.
TERMS = """name,kind,per_litre,measure,threshold
Chilling,deduction,0.30,,
Watered,deduction,31.00,snf,7.6
Rich,incentive,0.75,fat,4.1
Can,incentive,0.25,litres,10
"""

# These three hold text, as it's written in a file or a table.
Delivery = namedtuple("Delivery", "day farmer litres fat clr")
Fault = namedtuple("Fault", "fat snf kind rate repair")
StatementRow = namedtuple("StatementRow", "day litres fat snf chart plus less rate new old notes")

Due = namedtuple("Due", "day farmer item amount")
Payday = namedtuple("Payday", "first last share spare", defaults=[None])
Balance = namedtuple("Balance", "earned owed recovered to_pay still_owed")

# `statements` has each farmer's rows, and `unrepaired_rows` all of them as if nothing were repaired.
Payroll = namedtuple("Payroll", "statements unrepaired_rows")

# `rows` are the period's. `recoveries` pairs each owed due with what's left of it, oldest first.
Account = namedtuple("Account", "name rows balance is_spared recoveries")


def show(amount):
    return "" if amount is None else f"{amount // 100}.{amount % 100:02}"


def show_reading(reading):
    return str(float(reading))


def paise(text):
    return int(text.replace(".", ""))


class Chart:
    """The lower edges of the bands, and a row of rates for each band of fat. A gap is None."""

    def __init__(self, fat_edges, snf_edges, rates):
        self.fat_edges, self.snf_edges, self.rates = fat_edges, snf_edges, rates
        self.old_chart = milk_rates.RateChart(
            [float(edge) for edge in fat_edges],
            [float(edge) for edge in snf_edges],
            [[None if rate is None else rate / 100 for rate in row] for row in rates],
        )

    @cache
    def repaired(self, row, column):
        poorer = [rate for rates in self.rates[: row + 1] for rate in rates[: column + 1]]
        return max((rate for rate in poorer if rate is not None), default=None)

    def text(self, with_repair=False):
        lines = [["fat/snf", *map(show_reading, self.snf_edges)]]
        for row, (edge, rates) in enumerate(zip(self.fat_edges, self.rates)):
            if with_repair:
                rates = [self.repaired(row, column) for column in range(len(rates))]
            lines.append([show_reading(edge), *map(show, rates)])
        return "".join(",".join(line) + "\n" for line in lines)

    def faults(self):
        return [
            Fault(
                show_reading(fat),
                show_reading(snf),
                "gap" if rate is None else "reversal",
                show(rate) or "-",
                show(self.repaired(row, column)) or "-",
            )
            for row, fat in enumerate(self.fat_edges)
            for column, (snf, rate) in enumerate(zip(self.snf_edges, self.rates[row]))
            if rate is None or rate < self.repaired(row, column)
        ]

    @cache
    def look_up(self, fat_text, clr_text):
        """Returns the SNF, the cell's rate before and after the repair, and the old lookup's rate."""
        fat = Fraction(fat_text)
        snf = Fraction(clr_text) / 4 + Fraction("0.21") * fat + Fraction("0.36")
        row = sum(edge <= fat for edge in self.fat_edges) - 1
        column = sum(edge <= snf for edge in self.snf_edges) - 1
        old_snf = milk_rates.estimate_snf(float(fat), float(clr_text))
        old_rate = self.old_chart.rate(float(fat), old_snf)
        if row < 0 or column < 0:
            return snf, None, None, old_rate
        return snf, self.rates[row][column], self.repaired(row, column), old_rate


def statement_row(chart, delivery, with_repair=True):
    litres, fat = Fraction(delivery.litres), Fraction(delivery.fat)
    snf, unrepaired, repaired, old_rate = chart.look_up(delivery.fat, delivery.clr)
    chart_rate = repaired if with_repair else unrepaired
    old = round(100 * milk_rates.amount(float(litres), old_rate))
    milk = delivery.day, delivery.litres, delivery.fat, show_reading(snf)
    if chart_rate is None:
        return StatementRow(*milk, "-", *map(show, (0, 0, 0, 0, old)), "no rate for this milk")

    is_watered, is_rich, is_can = snf < Fraction("7.6"), fat >= Fraction("4.1"), litres >= 10
    plus = 75 * is_rich + 25 * is_can
    rate = max(chart_rate + plus - 30 - 3100 * is_watered, 0)
    less = chart_rate + plus - rate
    new = floor(rate * litres + Fraction(1, 2))
    notes = {
        "repaired cell": unrepaired != chart_rate,
        "old lookup missed the band": round(100 * old_rate) != (unrepaired or 0),
        "Chilling": True,
        "Watered": is_watered,
        "Rich": is_rich,
        "Can": is_can,
    }
    noted = ", ".join(note for note, applies in notes.items() if applies)
    return StatementRow(*milk, *map(show, (chart_rate, plus, less, rate, new, old)), noted)


def price(chart, register):
    statements = {}
    for delivery in register:
        statements.setdefault(delivery.farmer, []).append(statement_row(chart, delivery))
    unrepaired_rows = [statement_row(chart, delivery, with_repair=False) for delivery in register]
    return Payroll(statements, unrepaired_rows)


def all_rows(payroll):
    return [row for rows in payroll.statements.values() for row in rows]


def in_period(rows, payday):
    return [row for row in rows if payday.first <= row.day <= payday.last]


def total(rows, column):
    return sum(paise(getattr(row, column)) for row in rows)


def settle_farmer(name, rows, oldest_first, payday):
    earned, owed = total(rows, "new"), sum(due.amount for due in oldest_first)
    is_spared = payday.spare is not None and earned <= payday.spare
    recovered = 0 if is_spared else min(owed, earned * payday.share // 100)

    # Nobody is paid less than a farmer who earned less and was spared.
    if payday.spare is not None and earned - recovered < payday.spare < earned:
        recovered = earned - payday.spare

    recoveries, older = [], 0
    for due in oldest_first:
        recoveries.append((due, min(max(older + due.amount - recovered, 0), due.amount)))
        older += due.amount
    balance = Balance(earned, owed, recovered, earned - recovered, owed - recovered)
    return Account(name, rows, balance, is_spared, recoveries)


def settle(payroll, dues, payday):
    """Returns the accounts, by each farmer's name in capitals, and the dues that are carried."""
    assert len(set(dues)) == len(dues), "the model can't tell two equal dues apart"
    owed = [due for due in dues if due.day <= payday.last]
    names = {farmer: farmer for farmer in payroll.statements}
    for due in owed:
        names.setdefault(due.farmer.upper(), due.farmer)

    accounts, left = {}, {due: due.amount for due in dues}
    for farmer, name in names.items():
        rows = in_period(payroll.statements.get(farmer, []), payday)
        own = sorted((due for due in owed if due.farmer.upper() == farmer), key=lambda due: due.day)
        accounts[farmer] = settle_farmer(name, rows, own, payday)
        left.update(accounts[farmer].recoveries)
    return accounts, [due._replace(amount=left[due]) for due in dues if left[due] > 0]


def unpriced_note(rows):
    count = sum(row.chart == "-" for row in rows)
    return [f"no rate for {count} {'delivery' if count == 1 else 'deliveries'}"] if count else []


def pay_row(name, rows):
    litres, new, old = total(rows, "litres"), total(rows, "new"), total(rows, "old")
    sign = "+" if new > old else "-" if new < old else ""
    return [name, show(litres), show(old), show(new), sign + show(abs(new - old))]


def pay_table(payroll):
    table = [pay_row(name, rows) + unpriced_note(rows) for name, rows in payroll.statements.items()]
    return table + [pay_row("Total", all_rows(payroll))]


def payout_row(account):
    note = unpriced_note(account.rows)
    if not account.rows:
        note = ["no deliveries"]
    elif account.is_spared and account.balance.owed:
        note = [", ".join(note + ["spared"])]
    return [account.name, *map(show, account.balance), *note]


def payout_table(accounts):
    totals = map(sum, zip(*(account.balance for account in accounts)))
    return [*map(payout_row, accounts), ["Total", *map(show, totals)]]


def statement_ending(account):
    balance = account.balance
    return [
        f"Recovered Rs {show(due.amount - left)} for {due.item} of {due.day}, "
        f"leaving Rs {show(left)}."
        for due, left in account.recoveries
    ] + [f"To pay Rs {show(balance.to_pay)}. Still owed Rs {show(balance.still_owed)}."]


def repair_notice(rows, unrepaired_rows):
    cost = show(total(rows, "new") - total(unrepaired_rows, "new"))
    count = sum("repaired cell" in row.notes for row in rows)
    return (
        f"Repaired cells add Rs {cost} to the new total, on {count:,} deliveries. "
        "Run audit to see them.\n"
    )


def left_out_line(days, one, many, side):
    if not days:
        return ""
    end = f"earliest dated {min(days)}" if side == "before" else f"latest dated {max(days)}"
    noun = one if len(days) == 1 else many
    return f"Left out {len(days):,} {noun} {side} the period, the {end}.\n"


def payout_notices(payroll, dues, payday):
    rows = all_rows(payroll)
    early = [row.day for row in rows if row.day < payday.first]
    late = [row.day for row in rows if row.day > payday.last]
    return (
        repair_notice(in_period(rows, payday), in_period(payroll.unrepaired_rows, payday))
        + "\n"
        + left_out_line(early, "delivery", "deliveries", "before")
        + left_out_line(late, "delivery", "deliveries", "after")
        + left_out_line([due.day for due in dues if due.day > payday.last], "due", "dues", "after")
    )


def register_text(register):
    return "date,farmer,litres,fat,clr\n" + "".join(",".join(row) + "\n" for row in register)


def dues_text(dues):
    rows = [f"{due.day},{due.farmer},{due.item},{show(due.amount)}\n" for due in dues]
    return "date,farmer,item,amount\n" + "".join(rows)
