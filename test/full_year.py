#!/usr/bin/env python3
"""Runs a busy center's whole year through each command, and compares it with a plain model.

The year is made up by year_data.py, and the model is year_model.py.
"""
import os
import random
import re
import subprocess
import sys
from fractions import Fraction

sys.dont_write_bytecode = True
import year_data as data
import year_model as model
from year_model import paise, show, total

PRICING_ARGUMENTS = ["chart.csv", "milk.csv", "--terms", "terms.csv"]


def run(*arguments, exit_code=0):
    result = subprocess.run([os.environ["PROGRAM"], *arguments], capture_output=True, text=True)
    assert result.returncode == exit_code, result.stderr
    return result.stdout


def write(name, text):
    with open(name, "w") as file:
        file.write(text)


def check_repair(chart):
    assert run("repair", "chart.csv") == chart.text(with_repair=True)


def check_reason(chart, line):
    """Each repair in the audit names a cell for poorer milk, which does pay that rate."""
    fat, snf, _, _, repair, because = line.split(maxsplit=5)
    if repair == "-":
        assert because == "no poorer milk has a rate", line
        return
    source = re.fullmatch(f"fat (.*), SNF (.*) earns {repair}", because)
    source_fat, source_snf = map(Fraction, source.groups())
    assert source_fat <= Fraction(fat) and source_snf <= Fraction(snf), line
    row, column = chart.fat_edges.index(source_fat), chart.snf_edges.index(source_snf)
    assert chart.rates[row][column] == paise(repair), line


def check_audit(chart):
    faults = chart.faults()
    _, *findings, _, summary = run("audit", "chart.csv", exit_code=1).splitlines()
    assert [tuple(line.split()[:5]) for line in findings] == faults
    for line in findings:
        check_reason(chart, line)

    gaps = sum(fault.kind == "gap" for fault in faults)
    raised = sum(fault.repair != "-" for fault in faults)
    counts = f"{len(faults) - gaps} reversals and {gaps} gaps"
    assert summary == f"{counts}. The smallest repair raises {raised} cells."


def check_statements(payroll):
    pages = run("statements", *PRICING_ARGUMENTS).split("\n\n")
    for page, (farmer, rows) in zip(pages, payroll.statements.items(), strict=True):
        name, _, *printed, totals = [tuple(line.split(maxsplit=10)) for line in page.splitlines()]
        assert name == (farmer,) and printed == rows, farmer
        sums = [show(total(rows, column)) for column in ("litres", "new", "old")]
        assert totals == ("Total", *sums), farmer


def check_pay(payroll):
    table, notice = run("pay", *PRICING_ARGUMENTS).split("\n\n")
    assert [line.split(maxsplit=5) for line in table.splitlines()[1:]] == model.pay_table(payroll)
    assert notice == model.repair_notice(model.all_rows(payroll), payroll.unrepaired_rows)


def check_saved_repair(payroll):
    """A center that saves the repair passes the audit, and pays each farmer the same new amount."""
    write("saved.csv", run("repair", "chart.csv"))
    run("audit", "saved.csv")
    printed = run("pay", "saved.csv", "milk.csv", "--terms", "terms.csv").splitlines()[1:]
    amounts = [total(rows, "new") for rows in payroll.statements.values()]
    assert [line.split()[3] for line in printed] == [*map(show, amounts), show(sum(amounts))]


def check_without_terms():
    """With no terms, the change of lookup costs nobody a paisa on any delivery."""
    for line in run("statements", "chart.csv", "milk.csv").splitlines():
        if line.startswith("2026-"):
            new, old = line.split()[8:10]
            assert paise(new) >= paise(old), line


def check_payday(payroll, dues, payday, accounts, carried):
    """The three commands that take dues agree with the model's accounts and carried dues."""
    write("dues.csv", model.dues_text(dues))
    given = PRICING_ARGUMENTS + ["--from", payday.first, "--to", payday.last]
    given += ["--recover", str(payday.share)]
    if payday.spare is not None:
        given += ["--spare", show(payday.spare)]

    table, notices = run("payout", *given, "dues.csv").split("\n\n", 1)
    printed = [line.split(maxsplit=6) for line in table.splitlines()[1:]]
    assert printed == model.payout_table(accounts.values())
    assert notices == model.payout_notices(payroll, dues, payday)

    pages = run("statements", *given, "--dues", "dues.csv").split("\n\n")
    endings = [model.statement_ending(account) for account in accounts.values() if account.rows]
    assert [page.split("\nTotal ")[1].splitlines()[1:] for page in pages] == endings

    assert run("carry", *given, "dues.csv") == model.dues_text(carried)


def paise_owed(farmer, dues):
    return sum(due.amount for due in dues if due.farmer.upper() == farmer)


def check_paydays_in_a_row(payroll, first_dues):
    dues, settled = first_dues, []
    for payday in data.PAYDAYS:
        accounts, carried = model.settle(payroll, dues, payday)
        check_payday(payroll, dues, payday, accounts, carried)
        settled.append(accounts)
        dues = carried

    # Each farmer earns what one long period would pay, and no due is lost or taken twice.
    for farmer, rows in payroll.statements.items():
        balances = [accounts[farmer].balance for accounts in settled]
        assert sum(balance.earned for balance in balances) == total(rows, "new"), farmer
        recovered = sum(balance.recovered for balance in balances)
        assert paise_owed(farmer, first_dues) == recovered + paise_owed(farmer, dues), farmer


def check_sparing(payroll, dues):
    """The first payday again, sparing exactly what the middle farmer earns."""
    usual, _ = model.settle(payroll, dues, data.PAYDAYS[0])
    earnings = sorted(usual[farmer].balance.earned for farmer in payroll.statements)
    payday = data.PAYDAYS[0]._replace(spare=earnings[len(earnings) // 2])
    sparing, carried = model.settle(payroll, dues, payday)
    check_payday(payroll, dues, payday, sparing, carried)

    # Some of those above that amount repay less than before, and some the same.
    repaying = [farmer for farmer in payroll.statements if sparing[farmer].balance.recovered > 0]
    assert {sparing[each].balance == usual[each].balance for each in repaying} == {True, False}


def main():
    rng = random.Random(1)
    chart, register, dues = data.make_chart(rng), data.make_register(rng), data.make_dues(rng)
    write("chart.csv", chart.text())
    write("milk.csv", model.register_text(register))
    write("terms.csv", model.TERMS)
    payroll = model.price(chart, register)

    check_repair(chart)
    check_audit(chart)
    check_statements(payroll)
    check_pay(payroll)
    check_saved_repair(payroll)
    check_without_terms()
    check_paydays_in_a_row(payroll, dues)
    check_sparing(payroll, dues)


if __name__ == "__main__":
    main()
