"""Makes up a busy center's chart, deliveries and dues, for full_year.py."""
from datetime import date, timedelta
from fractions import Fraction

from year_model import Chart, Delivery, Due, Payday, show

FARMERS = 200

# These meet end to end, and cover the year.
PAYDAYS = [
    Payday("2026-01-01", "2026-01-10", share=50),
    Payday("2026-01-11", "2026-01-11", share=100),
    Payday("2026-01-12", "2026-01-20", share=0),
    Payday("2026-01-21", "2026-12-31", share=33),
]


def make_rate(rng, row, column):
    if row + column < 3 or rng.random() < 0.03:
        return None
    slip = rng.randint(-300, 300) if rng.random() < 0.05 else 0
    return 2700 + 43 * row + 29 * column + slip


def make_chart(rng):
    """It has reversals and gaps, and those in its poorest corner can't be repaired."""
    fat_edges = [Fraction(tenths, 10) for tenths in range(30, 91)]
    snf_edges = [Fraction(tenths, 10) for tenths in range(75, 101)]
    rates = [
        [make_rate(rng, row, column) for column in range(len(snf_edges))]
        for row in range(len(fat_edges))
    ]
    return Chart(fat_edges, snf_edges, rates)


def make_register(rng):
    """Every farmer comes twice a day, and some of the milk is below the chart."""
    return [
        Delivery(
            day=str(date(2026, 1, 1) + timedelta(shift // 2)),
            farmer=f"F{number}",
            litres=show(rng.randint(1, 400) * 5),
            fat=str(rng.randint(28, 95) / 10),
            clr=str(rng.randint(240, 330) / 10),
        )
        for shift in range(2 * 365)
        for number in range(FARMERS)
    ]


def make_dues(rng):
    """They're in no order, and have ties, dates outside the year and farmers with no deliveries."""
    return [
        Due(
            day=str(date(2025, 12, 1) + timedelta(10 * rng.randrange(45))),
            farmer=f"{rng.choice('Ff')}{rng.randrange(FARMERS + 10)}",
            item=f"Bill {number}",
            amount=rng.randint(1, 10 ** rng.randint(1, 7)),
        )
        for number in range(5000)
    ]
