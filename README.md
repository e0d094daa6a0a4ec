# milk-chart

Audits a milk collection center's price chart, which pays by fat and solids-not-fat (SNF). It finds
the cells where better milk earns less, proposes the smallest upward repairs, and prints each
farmer's old and new payments.

The center's older Python module, old/milk_rates.py, still estimates SNF from the lactometer, and
works out the old payment with its truncated floats. The new payment uses the repaired chart, exact
bands, and the center's incentives and deductions.

## Running it
Build it with `stet build`, which needs Python 3.11 or later and a C compiler. Keep the folder
tmp/main.foreign beside the program. It only reads the files that you name, and changes none.

    $ tmp/main audit sample/chart.csv
    Fat  SNF  Fault      Rate  Repair  Because
    3.0  8.0  gap           -       -  no poorer milk has a rate
    3.8  8.7  reversal  32.30   32.70  fat 3.8, SNF 8.5 earns 32.70
    4.5  8.5  gap           -   35.20  fat 4.5, SNF 8.3 earns 35.20
    5.0  9.0  reversal  35.90   38.60  fat 5.0, SNF 8.7 earns 38.60

    2 reversals and 2 gaps. The smallest repair raises 3 cells.

    $ tmp/main pay sample/chart.csv sample/deliveries.csv --terms sample/terms.csv
    Farmer        Litres   Old Rs   New Rs   Change
    Asha Patil     13.50   438.64   445.85    +7.21
    Ravi Jadhav    22.00   875.00   917.40   +42.40
    Meena Shinde    8.75   147.15   297.31  +150.16
    Ganesh More    15.50   239.20   228.80   -10.40  no rate for 1 delivery
    Total          59.75  1699.99  1889.36  +189.37

`statements` shows how each delivery was priced, and `repair` prints the repaired chart as CSV.

    $ tmp/main statements sample/chart.csv sample/deliveries.csv --terms sample/terms.csv
    $ tmp/main repair sample/chart.csv > tmp/repaired.csv

It exits with 1 if an audit finds a cell to raise, 2 for bad input, and 3 if output was lost or the
Python module's answer can't be used.

## The files
All three are CSV, and sample/ has one of each.
- **The chart** has the lower edges of the SNF bands across the top, those of the fat bands down the
  side, and rupees per litre in the cells. A band runs up to the next edge, and the last has no top.
- **Deliveries** have a `date`, `farmer`, `litres`, `fat` and `clr`, which is the corrected
  lactometer reading. SNF is estimated as `clr / 4 + 0.21 × fat + 0.36`.
- **Terms** are optional. Each has a `name`, a `kind` (incentive or deduction) and rupees
  `per_litre`. With a `measure` (fat, snf or litres) and a `threshold`, an incentive applies from
  the threshold up, and a deduction below it. With both cells empty, it always applies.

A delivery earns its litres times its cell's rate plus incentives less deductions, to the nearest
paisa, with a half going to the farmer. It never earns less than zero, and milk with no rate earns
nothing.

## What's proved
- In a repaired chart, more fat or more solids never lowers the rate, and no cell is below its old
  rate. No other chart that meets those two rules pays less in any cell. A gap counts as lower than
  any rate.
- The audit finds every gap and reversal, and no other cell.
- A reading gets the band that it's in, and one exactly on a lower edge gets that band.
- Each delivery's new amount follows the rule above, on the repaired chart, and is never negative.
  Whatever the chart and terms, more or better milk never earns less.
- Each statement equals the sum of its deliveries in paise, old and new. It has all of one farmer's
  deliveries and no others, and the statements' new amounts add up to the center's total.

## What's only tested
- The Python module, and the passing of numbers to and from it. Its answers are checked on every run
  for their count and range. Tests show that its estimate, rounded to four places, is the formula's
  exact value.
- Reading the files, matching farmers' names, and which terms apply to a delivery.
- All that's printed, including the repair that the audit shows for each cell and the rates and
  notes on a statement.

test/full_year.py runs 146,000 deliveries through the built program, and compares the results with
a separate model.
