"""The Python side of old_module.stet. It only passes values to and from the older module."""
import milk_rates
from stet import FloatPrice


def estimate_solids(samples):
    return [milk_rates.estimate_snf(sample.fat, sample.clr) for sample in samples]


def price(chart, deliveries):
    rate_chart = milk_rates.RateChart(chart.fat_edges, chart.snf_edges, chart.rates)
    prices = []
    for delivery in deliveries:
        rate = rate_chart.rate(delivery.fat, milk_rates.estimate_snf(delivery.fat, delivery.clr))
        prices.append(FloatPrice(rate, milk_rates.amount(delivery.litres, rate)))
    return prices
