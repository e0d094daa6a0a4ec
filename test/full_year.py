#!/usr/bin/env python3
"""Runs a busy center's whole year through each command, and compares it with a plain model.

The model works in exact fractions from README.md's rules, and shares no code with the program. The
old payments come from calling the older Python module directly.
"""
import os
import random
import re
import subprocess
import sys
from datetime import date, timedelta
from fractions import Fraction
from functools import cache
from math import floor

sys.dont_write_bytecode = True
sys.path.append(os.path.join(os.path.dirname(__file__), "..", "old"))
import milk_rates

FARMERS = 200
TERMS = """name,kind,per_litre,measure,threshold
Chilling,deduction,0.30,,
Watered,deduction,31.00,snf,7.6
Rich,incentive,0.75,fat,4.1
Can,incentive,0.25,litres,10
"""
rng = random.Random(1)
fat_edges = [Fraction(tenths, 10) for tenths in range(30, 91)]
snf_edges = [Fraction(tenths, 10) for tenths in range(75, 101)]


def show(paise):
    return "" if paise is None else f"{paise // 100}.{paise % 100:02}"


def make_rate(row, column):
    if row + column < 3 or rng.random() < 0.03:
        return None
    slip = rng.randint(-300, 300) if rng.random() < 0.05 else 0
    return 2700 + 43 * row + 29 * column + slip


chart = [[make_rate(row, column) for column in range(len(snf_edges))] for row in range(len(fat_edges))]


@cache
def repaired(row, column):
    poorer = [rate for rates in chart[: row + 1] for rate in rates[: column + 1] if rate is not None]
    return max(poorer, default=None)


def chart_text(rate_at):
    lines = [["fat/snf"] + [str(float(edge)) for edge in snf_edges]]
    for row, edge in enumerate(fat_edges):
        lines.append([str(float(edge))] + [show(rate_at(row, column)) for column in range(len(snf_edges))])
    return "".join(",".join(line) + "\n" for line in lines)


old_chart = milk_rates.RateChart(
    [float(edge) for edge in fat_edges],
    [float(edge) for edge in snf_edges],
    [[None if rate is None else rate / 100 for rate in rates] for rates in chart],
)


@cache
def quality(fat_text, clr_text):
    """Returns the SNF, the cell's rate before and after the repair, and the old lookup's rate."""
    fat = Fraction(fat_text)
    snf = Fraction(clr_text) / 4 + Fraction("0.21") * fat + Fraction("0.36")
    row = sum(edge <= fat for edge in fat_edges) - 1
    column = sum(edge <= snf for edge in snf_edges) - 1
    old_rate = old_chart.rate(float(fat), milk_rates.estimate_snf(float(fat), float(clr_text)))
    if row < 0 or column < 0:
        return snf, None, None, old_rate
    return snf, chart[row][column], repaired(row, column), old_rate


def statement_row(day, litres_text, fat_text, clr_text, with_repair=True):
    """Returns the cells that a statement should have for this delivery, from Date to Notes."""
    litres, fat = Fraction(litres_text), Fraction(fat_text)
    snf, unrepaired, chart_rate, old_rate = quality(fat_text, clr_text)
    if not with_repair:
        chart_rate = unrepaired
    old = round(100 * milk_rates.amount(float(litres), old_rate))
    milk = [str(day), litres_text, fat_text, str(float(snf))]
    if chart_rate is None:
        return milk + ["-", "0.00", "0.00", "0.00", "0.00", show(old), "no rate for this milk"]

    is_watered, is_rich, is_can = snf < Fraction("7.6"), fat >= Fraction("4.1"), litres >= 10
    plus = 75 * is_rich + 25 * is_can
    rate = max(chart_rate + plus - 30 - 3100 * is_watered, 0)
    less = chart_rate + plus - rate
    new = floor(rate * litres + Fraction(1, 2))
    notes = {
        "repaired cell": unrepaired != chart_rate,
        "old lookup missed the band": round(100 * old_rate) != (unrepaired or 0),
        "Chilling": True,
        "Watered": is_watered,
        "Rich": is_rich,
        "Can": is_can,
    }
    figures = [show(figure) for figure in (chart_rate, plus, less, rate, new, old)]
    return milk + figures + [", ".join(note for note, applies in notes.items() if applies)]


def total(rows, column):
    return sum(paise(row[column]) for row in rows)


def pay_row(name, rows):
    litres, new, old = total(rows, 1), total(rows, 8), total(rows, 9)
    sign = "+" if new > old else "-" if new < old else ""
    return [name, show(litres), show(old), show(new), sign + show(abs(new - old))]


def repair_notice(rows, unrepaired):
    cost = show(total(rows, 8) - total(unrepaired, 8))
    count = sum("repaired cell" in row[10] for row in rows)
    return f"Repaired cells add Rs {cost} to the new total, on {count:,} deliveries. Run audit to see them.\n"


def left_out_line(days, one, many, side):
    if not days:
        return ""
    end = f"earliest dated {min(days)}" if side == "before" else f"latest dated {max(days)}"
    return f"Left out {len(days):,} {one if len(days) == 1 else many} {side} the period, the {end}.\n"


def run(*arguments, exit_code=0):
    result = subprocess.run([os.environ["PROGRAM"], *arguments], capture_output=True, text=True)
    assert result.returncode == exit_code, result.stderr
    return result.stdout


def paise(text):
    return int(text.replace(".", ""))


def write(name, text):
    with open(name, "w") as file:
        file.write(text)


register, due = ["date,farmer,litres,fat,clr\n"], {f"F{number}": [] for number in range(FARMERS)}
unrepaired_rows = []
for shift in range(2 * 365):
    day = date(2026, 1, 1) + timedelta(shift // 2)
    for farmer, rows in due.items():
        milk = show(rng.randint(1, 400) * 5), str(rng.randint(28, 95) / 10), str(rng.randint(240, 330) / 10)
        register.append(f"{day},{farmer},{','.join(milk)}\n")
        rows.append(statement_row(day, *milk))
        unrepaired_rows.append(statement_row(day, *milk, with_repair=False))

write("chart.csv", chart_text(lambda row, column: chart[row][column]))
write("milk.csv", "".join(register))
write("terms.csv", TERMS)

assert run("repair", "chart.csv") == chart_text(repaired)

faults = [
    [str(float(fat)), str(float(snf)), "gap" if rate is None else "reversal"]
    + [show(rate) or "-", show(repaired(row, column)) or "-"]
    for row, fat in enumerate(fat_edges)
    for column, (snf, rate) in enumerate(zip(snf_edges, chart[row]))
    if rate is None or rate < repaired(row, column)
]
_, *findings, _, summary = run("audit", "chart.csv", exit_code=1).splitlines()
assert [line.split()[:5] for line in findings] == faults

# Each repair names a cell for poorer milk, which does pay that rate.
for line in findings:
    fat, snf, _, _, repair, because = line.split(maxsplit=5)
    if repair == "-":
        assert because == "no poorer milk has a rate", line
        continue
    source_fat, source_snf = map(Fraction, re.fullmatch(f"fat (.*), SNF (.*) earns {repair}", because).groups())
    assert source_fat <= Fraction(fat) and source_snf <= Fraction(snf), line
    assert chart[fat_edges.index(source_fat)][snf_edges.index(source_snf)] == paise(repair), line

gaps, raised = sum(fault[2] == "gap" for fault in faults), sum(fault[4] != "-" for fault in faults)
assert summary == f"{len(faults) - gaps} reversals and {gaps} gaps. The smallest repair raises {raised} cells."

pages = run("statements", "chart.csv", "milk.csv", "--terms", "terms.csv").split("\n\n")
for page, (farmer, rows) in zip(pages, due.items(), strict=True):
    name, _, *printed, totals = [line.split(maxsplit=10) for line in page.splitlines()]
    assert name == [farmer] and printed == rows, farmer
    assert totals == ["Total"] + [show(total(rows, column)) for column in (1, 8, 9)], farmer

payments = [
    pay_row(farmer, rows) + [f"no rate for {sum(row[4] == '-' for row in rows)} deliveries"]
    for farmer, rows in due.items()
]
all_rows = [row for rows in due.values() for row in rows]
payments.append(pay_row("Total", all_rows))
table, notice = run("pay", "chart.csv", "milk.csv", "--terms", "terms.csv").split("\n\n")
assert [line.split(maxsplit=5) for line in table.splitlines()[1:]] == payments
assert notice == repair_notice(all_rows, unrepaired_rows)

# A center that saves the repair passes the audit, and pays each farmer the same new amount.
write("saved.csv", run("repair", "chart.csv"))
run("audit", "saved.csv")
printed = run("pay", "saved.csv", "milk.csv", "--terms", "terms.csv").splitlines()[1:]
assert [line.split()[3] for line in printed] == [payment[3] for payment in payments]

# With no terms, the change of lookup costs nobody a paisa on any delivery.
for line in run("statements", "chart.csv", "milk.csv").splitlines():
    if line.startswith("2026-"):
        new, old = line.split()[8:10]
        assert paise(new) >= paise(old), line


def dues_text(dues):
    rows = [f"{day},{farmer},{item},{show(amount)}\n" for day, farmer, item, amount in dues]
    return "date,farmer,item,amount\n" + "".join(rows)


def check_payday(dues, first, last, share, spare=None):
    """Checks the three commands, and returns each farmer's five figures and the carried dues."""
    owed = [at for at, (day, *_) in enumerate(dues) if day <= last]
    names = {farmer: farmer for farmer in due}
    for at in owed:
        names.setdefault(dues[at][1].upper(), dues[at][1])

    left, figures, table, endings = [amount for *_, amount in dues], {}, [], []
    for farmer, name in names.items():
        rows = [row for row in due.get(farmer, []) if first <= row[0] <= last]
        own = sorted((dues[at][0], at) for at in owed if dues[at][1].upper() == farmer)
        earned, owes = total(rows, 8), sum(left[at] for _, at in own)
        is_spared = spare is not None and earned <= spare
        recovered = 0 if is_spared else min(owes, earned * share // 100)

        # Nobody is paid less than a farmer who earned less and was spared.
        if spare is not None and earned - recovered < spare < earned:
            recovered = earned - spare
        figures[farmer] = [earned, owes, recovered, earned - recovered, owes - recovered]

        ending, older = [], 0
        for day, at in own:
            _, _, item, amount = dues[at]
            left[at] = min(max(older + amount - recovered, 0), amount)
            older += amount
            ending.append(f"Recovered Rs {show(amount - left[at])} for {item} of {day}, leaving Rs {show(left[at])}.")
        if rows:
            endings.append(ending + [f"To pay Rs {show(earned - recovered)}. Still owed Rs {show(owes - recovered)}."])

        unpriced = sum(row[4] == "-" for row in rows)
        note = [f"no rate for {unpriced} {'delivery' if unpriced == 1 else 'deliveries'}"] if unpriced else []
        if is_spared and owes:
            note = [", ".join(note + ["spared"])]
        table.append([name, *map(show, figures[farmer])] + (note if rows else ["no deliveries"]))
    table.append(["Total"] + [show(sum(column)) for column in zip(*figures.values())])

    write("dues.csv", dues_text(dues))
    given = ["chart.csv", "milk.csv", "--terms", "terms.csv", "--from", first, "--to", last, "--recover", str(share)]
    if spare is not None:
        given += ["--spare", show(spare)]
    printed, notice = run("payout", *given, "dues.csv").split("\n\n", 1)
    assert [line.split(maxsplit=6) for line in printed.splitlines()[1:]] == table

    paid, unrepaired = ([row for row in rows if first <= row[0] <= last] for rows in (all_rows, unrepaired_rows))
    left_out = (
        left_out_line([row[0] for row in all_rows if row[0] < first], "delivery", "deliveries", "before")
        + left_out_line([row[0] for row in all_rows if row[0] > last], "delivery", "deliveries", "after")
        + left_out_line([day for day, *_ in dues if day > last], "due", "dues", "after")
    )
    assert notice == repair_notice(paid, unrepaired) + "\n" + left_out

    pages = run("statements", *given, "--dues", "dues.csv").split("\n\n")
    assert [page.split("\nTotal ")[1].splitlines()[1:] for page in pages] == endings

    carried = [(*row[:3], amount) for row, amount in zip(dues, left) if amount > 0]
    assert run("carry", *given, "dues.csv") == dues_text(carried)
    return figures, carried


# The ledger is in no order, and has ties, dues outside the year and farmers with no deliveries.
ledger = [
    (
        str(date(2025, 12, 1) + timedelta(10 * rng.randrange(45))),
        f"{rng.choice('Ff')}{rng.randrange(FARMERS + 10)}",
        f"Bill {number}",
        rng.randint(1, 10 ** rng.randint(1, 7)),
    )
    for number in range(5000)
]
carried, paydays = ledger, []
for payday in [
    ("2026-01-01", "2026-01-10", 50),
    ("2026-01-11", "2026-01-11", 100),
    ("2026-01-12", "2026-01-20", 0),
    ("2026-01-21", "2026-12-31", 33),
]:
    figures, carried = check_payday(carried, *payday)
    paydays.append(figures)

# Over the year, each farmer earns what one long period would pay, and no due is lost or taken twice.
for farmer, rows in due.items():
    earned, _, recovered, _, _ = map(sum, zip(*(figures[farmer] for figures in paydays)))
    before, after = (sum(row[3] for row in dues if row[1].upper() == farmer) for dues in (ledger, carried))
    assert earned == total(rows, 8) and before == recovered + after, farmer

# The first payday again, sparing exactly what the middle farmer earns. Some of those above that
# amount repay less than before, and some the same.
usual = paydays[0]
middle = sorted(usual[farmer][0] for farmer in due)[FARMERS // 2]
sparing, _ = check_payday(ledger, "2026-01-01", "2026-01-10", 50, middle)
repaying = [farmer for farmer in due if sparing[farmer][2] > 0]
assert {sparing[farmer] == usual[farmer] for farmer in repaying} == {True, False}
