# files: old/milk_rates.py
