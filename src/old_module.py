"""The Python side of old_module.stet. It only passes values to and from the older module."""
import milk_rates


def estimate_solids(samples):
    return [milk_rates.estimate_snf(sample.fat, sample.clr) for sample in samples]
