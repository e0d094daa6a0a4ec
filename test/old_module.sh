#!/bin/sh
# Runs the examples in the older Python module, by itself.
set -e
python3 -B -m doctest "$(dirname "$0")/../old/milk_rates.py"
