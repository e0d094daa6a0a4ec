"""The collection center's older price module.

The command still relies on `estimate_snf`. It calls the rest only to show what a farmer used to be
paid, so the faults in the lookup are left as they were, and the examples below record them.
"""

FAT_FACTOR = 0.21
SNF_OFFSET = 0.36
STEP = 0.1


def estimate_snf(fat, clr):
    """Estimates the percentage of solids-not-fat by Richmond's formula.

    `clr` is the corrected lactometer reading, so 28.0 means a density of 1.028.

    >>> round(estimate_snf(4.0, 28.0), 4)
    8.2
    """
    return clr / 4 + FAT_FACTOR * fat + SNF_OFFSET


def truncate(reading):
    """Cuts a reading down to tenths, as the wall chart prints them.

    >>> truncate(4.27)
    4.2
    >>> truncate(4.1)  # 4.1 / 0.1 is 40.99999999999999.
    4.0
    """
    return int(reading / STEP) / 10


def find_band(edges, reading):
    """Returns the position of the reading's band, or None if it's below them all."""
    reading = truncate(reading)
    band = None
    for position, edge in enumerate(edges):
        if reading < edge:
            break
        band = position
    return band


class RateChart:
    """Rupees per litre, with a row for each fat band and a column for each SNF band.

    >>> chart = RateChart([4.0, 4.1], [8.0, 8.5], [[32.0, None], [33.0, 35.0]])
    >>> chart.rate(4.2, 8.6)
    35.0
    >>> chart.rate(4.1, 8.0)  # On the edge of the second row, and paid from the first.
    32.0
    >>> chart.rate(4.0, 8.6), chart.rate(3.9, 8.6)
    (0.0, 0.0)
    """

    def __init__(self, fat_edges, snf_edges, rates):
        self.fat_edges = fat_edges
        self.snf_edges = snf_edges
        self.rates = rates

    def rate(self, fat, snf):
        row = find_band(self.fat_edges, fat)
        column = find_band(self.snf_edges, snf)
        if row is None or column is None:
            return 0.0
        return self.rates[row][column] or 0.0


def amount(litres, rate):
    """Returns the rupees due, cut down to whole paise.

    >>> amount(10.0, 32.5)
    325.0
    >>> amount(1.0, 32.3)  # 32.3 * 100 is 3229.9999999999995.
    32.29
    """
    return int(litres * rate * 100) / 100
