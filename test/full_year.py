#!/usr/bin/env python3
"""Runs a busy center's whole year through each command, and compares it with a plain model.

The model works in exact fractions from README.md's rules, and shares no code with the program.
"""
import os
import random
import subprocess
from datetime import date, timedelta
from fractions import Fraction
from functools import cache
from math import floor

FARMERS = 200
TERMS = """name,kind,per_litre,measure,threshold
Chilling,deduction,0.30,,
Watered,deduction,31.00,snf,7.6
Rich,incentive,0.75,fat,4.1
Can,incentive,0.25,litres,10
"""
rng = random.Random(1)
fat_edges = [Fraction(tenths, 10) for tenths in range(30, 91)]
snf_edges = [Fraction(tenths, 10) for tenths in range(75, 101)]


def show(paise):
    return "" if paise is None else f"{paise // 100}.{paise % 100:02}"


def make_rate(row, column):
    if row + column < 3 or rng.random() < 0.03:
        return None
    slip = rng.randint(-300, 300) if rng.random() < 0.05 else 0
    return 2700 + 43 * row + 29 * column + slip


chart = [[make_rate(row, column) for column in range(len(snf_edges))] for row in range(len(fat_edges))]


@cache
def repaired(row, column):
    poorer = [rate for rates in chart[: row + 1] for rate in rates[: column + 1] if rate is not None]
    return max(poorer, default=None)


def chart_text(rate_at):
    lines = [["fat/snf"] + [str(float(edge)) for edge in snf_edges]]
    for row, edge in enumerate(fat_edges):
        lines.append([str(float(edge))] + [show(rate_at(row, column)) for column in range(len(snf_edges))])
    return "".join(",".join(line) + "\n" for line in lines)


@cache
def rate_for_quality(fat_text, clr_text):
    """Returns the paise per litre before the incentive for quantity, or None if there's no rate."""
    fat = Fraction(fat_text)
    snf = Fraction(clr_text) / 4 + Fraction("0.21") * fat + Fraction("0.36")
    row = sum(edge <= fat for edge in fat_edges) - 1
    column = sum(edge <= snf for edge in snf_edges) - 1
    if row < 0 or column < 0 or repaired(row, column) is None:
        return None
    return repaired(row, column) - 30 - 3100 * (snf < Fraction("7.6")) + 75 * (fat >= Fraction("4.1"))


def paise_due(litres_text, fat_text, clr_text):
    litres, rate = Fraction(litres_text), rate_for_quality(fat_text, clr_text)
    if rate is None:
        return 0
    return floor(max(rate + 25 * (litres >= 10), 0) * litres + Fraction(1, 2))


def run(*arguments, exit_code=0):
    result = subprocess.run([os.environ["PROGRAM"], *arguments], capture_output=True, text=True)
    assert result.returncode == exit_code, result.stderr
    return result.stdout


def paise(text):
    return int(text.replace(".", ""))


def write(name, text):
    with open(name, "w") as file:
        file.write(text)


register, due = ["date,farmer,litres,fat,clr\n"], {f"F{number}": [] for number in range(FARMERS)}
for shift in range(2 * 365):
    day = date(2026, 1, 1) + timedelta(shift // 2)
    for farmer, amounts in due.items():
        milk = show(rng.randint(1, 400) * 5), str(rng.randint(28, 95) / 10), str(rng.randint(240, 330) / 10)
        register.append(f"{day},{farmer},{','.join(milk)}\n")
        amounts.append(paise_due(*milk))

write("chart.csv", chart_text(lambda row, column: chart[row][column]))
write("milk.csv", "".join(register))
write("terms.csv", TERMS)

assert run("repair", "chart.csv") == chart_text(repaired)

faults = [
    [str(float(fat)), str(float(snf)), "gap" if rate is None else "reversal"]
    + [show(rate) or "-", show(repaired(row, column)) or "-"]
    for row, fat in enumerate(fat_edges)
    for column, (snf, rate) in enumerate(zip(snf_edges, chart[row]))
    if rate is None or rate < repaired(row, column)
]
assert [line.split()[:5] for line in run("audit", "chart.csv", exit_code=1).splitlines()[1:-2]] == faults

old_totals = {}
for page in run("statements", "chart.csv", "milk.csv", "--terms", "terms.csv").split("\n\n"):
    [farmer], _, *rows, total = [line.split() for line in page.splitlines()]
    assert [paise(row[8]) for row in rows] == due[farmer], farmer
    assert paise(total[2]) == sum(due[farmer]), farmer
    assert paise(total[3]) == sum(paise(row[9]) for row in rows), farmer
    old_totals[farmer] = paise(total[3])

totals = [(farmer, old_totals[farmer], sum(amounts)) for farmer, amounts in due.items()]
totals.append(("Total", sum(old for _, old, _ in totals), sum(new for _, _, new in totals)))
rows = [line.split() for line in run("pay", "chart.csv", "milk.csv", "--terms", "terms.csv").splitlines()[1:]]
assert [(row[0], paise(row[2]), paise(row[3])) for row in rows] == totals
assert all(paise(row[4]) == paise(row[3]) - paise(row[2]) for row in rows)

# With no terms, the change of lookup costs nobody a paisa on any delivery.
for line in run("statements", "chart.csv", "milk.csv").splitlines():
    if line.startswith("2026-"):
        new, old = line.split()[8:10]
        assert paise(new) >= paise(old), line
