# milk-chart

A village milk collection center pays its farmers from a chart of rates, by the milk's fat and its
solids-not-fat (SNF). This program finds the cells of that chart where better milk earns less,
proposes the smallest raises that mend them, and prints each farmer's old and new payments. It can
also settle a payday, keeping back some of what farmers owe for feed and advances.

The center's older Python module, old/milk_rates.py, still estimates SNF from the lactometer, and
works out the old payment, with its rounding faults. The new payment uses the repaired chart, exact
bands, and the center's incentives and deductions.

## Building it
Run `stet build` in this folder, which needs Python 3.11 or later and a C compiler. That writes the
program, tmp/main, and the folder tmp/main.foreign, which has to stay beside it. The program only
reads the files that you name, and changes none.

## The files that it reads
There are four kinds. They're all CSV, as a spreadsheet saves it, and sample/ has one of each.
- **The chart** has the lower edges of the SNF bands across the top, those of the fat bands down the
  side, and rupees per litre in the cells. A band runs up to the next edge, and the last has no top.
- **Deliveries** each have a `date`, `farmer`, `litres`, `fat` and `clr`, which is the lactometer
  reading once it's corrected for temperature. SNF is estimated by Richmond's formula,
  `clr / 4 + 0.21 × fat + 0.36`.
- **Terms** are optional. Each has a `name`, a `kind` (incentive or deduction) and rupees
  `per_litre`. With a `measure` (fat, snf or litres) and a `threshold`, an incentive applies from
  the threshold up, and a deduction below it. With both cells empty, it always applies.
- **Dues** are what farmers owe the center. Each has a `date`, a `farmer`, an `item` that isn't
  blank, and an `amount` in rupees that's above zero.

## Auditing a chart and comparing the payments
`audit` lists each gap, which is an empty cell, and each reversal, which is a cell that pays less
than poorer milk does.

    $ tmp/main audit sample/chart.csv
    Fat  SNF  Fault      Rate  Repair  Because
    3.0  8.0  gap           -       -  no poorer milk has a rate
    3.8  8.7  reversal  32.30   32.70  fat 3.8, SNF 8.5 earns 32.70
    4.5  8.5  gap           -   35.20  fat 4.5, SNF 8.3 earns 35.20
    5.0  9.0  reversal  35.90   38.60  fat 5.0, SNF 8.7 earns 38.60

    2 reversals and 2 gaps. The smallest repair raises 3 cells.

`pay` prints each farmer's old and new payments. A delivery's new rate is its cell's, plus
incentives and less deductions. It earns its litres times that rate, to the nearest paisa, with a
half going to the farmer. It never earns less than zero, and milk with no rate earns nothing.

    $ tmp/main pay sample/chart.csv sample/deliveries.csv --terms sample/terms.csv
    Farmer        Litres   Old Rs   New Rs   Change
    Asha Patil     13.50   438.64   445.85    +7.21
    Ravi Jadhav    22.00   875.00   917.40   +42.40
    Meena Shinde    8.75   147.15   297.31  +150.16
    Ganesh More    15.50   239.20   228.80   -10.40  no rate for 1 delivery
    Total          59.75  1699.99  1889.36  +189.37

    Repaired cells add Rs 181.31 to the new total, on 3 deliveries. Run audit to see them.

That last line appears if any delivery is in a cell that the repair raised or filled. Its amount is
the new total, less what the same deliveries would earn from the unrepaired chart, by exact bands
and with the same terms. Look at it before you pay, since one rate that's typed too high raises the
cells for all better milk.

`statements` shows how each delivery was priced, and `repair` prints the repaired chart as CSV.

    $ tmp/main statements sample/chart.csv sample/deliveries.csv --terms sample/terms.csv
    $ tmp/main repair sample/chart.csv > tmp/repaired.csv

The program exits with 1 if an audit finds a cell to raise, 2 for bad input, and 3 if output was
lost or the Python module's answer can't be used. If that module crashes, it exits with 101.

## Settling a payday
Every command that reads deliveries takes `--from DATE` and `--to DATE`, each optional and
inclusive. Deliveries outside the period are still checked, but aren't paid.

So that a wrong year can't hide a row, `pay` and `payout` end by counting the deliveries before the
period, with the earliest date, and those after it, with the latest. `payout` also counts the dues
after it. A line with nothing to count is left off, and `statements` and `carry` have none.

`payout` recovers what each farmer owes, oldest first, up to half of the period's New Rs, rounded
down to the paisa. `--recover PERCENT` sets another share, from 0 to 100. A due is owed unless it's
dated after `--to`. `carry` prints the dues for the next payday, so give it the same files and
options. The sample has only two days, so here each is a payday.

    $ milk="sample/chart.csv sample/deliveries.csv --terms sample/terms.csv"
    $ tmp/main payout $milk sample/dues.csv --from 2027-01-01 --to 2027-01-01
    Farmer         Earned    Owed  Recovered   To pay  Still owed
    Asha Patil     219.05  400.00     109.52   109.53      290.48
    Ravi Jadhav    524.40    0.00       0.00   524.40        0.00
    Meena Shinde   151.51    0.00       0.00   151.51        0.00
    Ganesh More    228.80    0.00       0.00   228.80        0.00
    Om Pawar         0.00   75.00       0.00     0.00       75.00  no deliveries
    Total         1123.76  475.00     109.52  1014.24      365.48

    Repaired cells add Rs 151.51 to the new total, on 1 delivery. Run audit to see them.

    Left out 4 deliveries after the period, the latest dated 2027-01-02.
    Left out 1 due after the period, the latest dated 2027-01-02.

    $ tmp/main carry $milk sample/dues.csv --from 2027-01-01 --to 2027-01-01 > tmp/dues-2.csv
    $ cat tmp/dues-2.csv
    date,farmer,item,amount
    2026-12-28,Asha Patil,Advance,290.48
    2027-01-02,Ravi Jadhav,Vet,60.00
    2026-12-30,Om Pawar,Feed,75.00

**Never send `carry`'s output to the file that it's reading.** The shell empties that file before
the program starts, and the dues are lost. Use a new name for each payday, and keep the old files.

Add any new bills to the carried file, and settle the second payday from it.

    $ tmp/main payout $milk tmp/dues-2.csv --from 2027-01-02 --to 2027-01-02
    Farmer        Earned    Owed  Recovered  To pay  Still owed
    Asha Patil    226.80  290.48     113.40  113.40      177.08
    Ravi Jadhav   393.00   60.00      60.00  333.00        0.00
    Meena Shinde  145.80    0.00       0.00  145.80        0.00
    Ganesh More     0.00    0.00       0.00    0.00        0.00  no rate for 1 delivery
    Om Pawar        0.00   75.00       0.00    0.00       75.00  no deliveries
    Total         765.60  425.48     173.40  592.20      252.08

    Repaired cells add Rs 29.80 to the new total, on 2 deliveries. Run audit to see them.

    Left out 4 deliveries before the period, the earliest dated 2027-01-01.

    $ tmp/main carry $milk tmp/dues-2.csv --from 2027-01-02 --to 2027-01-02 > tmp/dues-3.csv

Check each row that says "no deliveries", since its name may be mistyped. `statements --dues FILE`
ends each farmer's page with what was recovered for each due, and takes `--recover` too.

### Sparing the smallest earners
`payout`, `carry` and `statements --dues` take `--spare RUPEES`, which is zero or more, with at most
two decimal places. Nothing is recovered from a farmer who earned that amount or less in the period.
The dues aren't forgiven: they're still owed, and `carry` keeps them whole. `payout` notes such a
farmer as "spared", if the farmer has deliveries and owes something.

    $ tmp/main payout $milk sample/dues.csv --to 2027-01-01 --spare 250
    Farmer         Earned    Owed  Recovered   To pay  Still owed
    Asha Patil     219.05  400.00       0.00   219.05      400.00  spared
    Ravi Jadhav    524.40    0.00       0.00   524.40        0.00
    Meena Shinde   151.51    0.00       0.00   151.51        0.00
    Ganesh More    228.80    0.00       0.00   228.80        0.00
    Om Pawar         0.00   75.00       0.00     0.00       75.00  no deliveries
    Total         1123.76  475.00       0.00  1123.76      475.00

    Repaired cells add Rs 151.51 to the new total, on 1 delivery. Run audit to see them.

    Left out 4 deliveries after the period, the latest dated 2027-01-02.
    Left out 1 due after the period, the latest dated 2027-01-02.

Farmers who earn more go on repaying, oldest due first and within the share, but **are never left
with less than the spared amount.** Otherwise better milk could mean less to take home. With
`--spare 200` and the usual share, a farmer who owes Rs 400 is settled like this:

| Earned | Recovered | To pay |
|-:|-:|-:|
| 200.00 | 0.00 | 200.00 |
| 210.00 | 10.00 | 200.00 |
| 400.00 | 200.00 | 200.00 |
| 680.00 | 340.00 | 340.00 |

## Rules for typing the files
**A delivery** is refused if its fat is above 15 or its CLR is above 40, as when a decimal point is
lost. These limits don't apply to a chart's edges or a term's threshold. Each delivery needs its own
row, so the file is refused if an extra column's heading contains `litres` in any case, as
`Litres PM` does. Other extra columns, such as `rate per litre`, are ignored.

**A term** is refused if its name is blank or the same as an earlier one's.

**A farmer's name** must have a letter or a digit, of any script, and can't be `-do-`, whatever its
case. Otherwise all the names that a spreadsheet has saved as `???` would be one farmer. Such a row
is refused in deliveries and dues, whatever its date. Items and terms' names have no such rule.

**Names match** whatever their case, extra spaces or invisible characters, and `’` (U+2019) matches
`'`. A joiner (U+200C or U+200D) beside a virama is part of the spelling, but U+200C is ignored if
no visible character follows it in its word. This goes for terms' names too, and doesn't change how
a name is printed.

**A row is one line** in deliveries, terms and dues, since otherwise two ditto marks (`"`) would
join the rows between them. A line break (LF or CR) in any cell is refused, even in a heading or an
extra column, and the error gives the line where that row starts. So a note, a name or an item of
several lines has to be put on one, even in a file that was carried earlier. Quoted commas and
doubled quotes work, and `carry` keeps other control characters.

## Limits
- A slip in the chart's best or poorest cell can pass the audit. A best rate that's typed too high,
  or a poorest one that's typed too low, isn't a reversal, so it's paid with no warning.
- `carry` writes an item such as `=1+1` as it is, and a spreadsheet may run that as a formula.
- A repeated row is a second delivery, so a day that's pasted twice is paid twice. Likewise, a due
  that's pasted twice is owed twice.
- More milk in all can pay less if it comes in smaller cans, which may miss an incentive for litres.
- Evening milk under a heading without `litres`, such as `evening` or `liters pm`, is ignored.
- Litres, rates, terms' amounts and dues have no limits, since sizes differ between centers. So a
  lost decimal point in one of them isn't refused.
- An unquoted `1,500` is two cells, so it can be read as 1 in a row that's otherwise a cell short.
- A chart or a number that's cut short is read as it stands. A chart that has lost its last rows
  pays less, and a due of 1500 in a file that ends at 15 is Rs 15.
- The program keeps no record of past paydays. Periods that overlap pay for the same milk twice, and
  settling a period again from its own carried file recovers a second share.
- Without `--to`, even a due that's dated in the future is owed.
- Farmers are known by name alone, even if another column tells them apart. Two with one name need a
  member number in the name, as in `Ram 12` and `Ram 31`.
- Other names that look alike are different farmers, as `Ram 12` and `Ram १२` are.
- Ditto words other than `-do-`, such as `do` and `same`, are taken for names.
- The chart's corner is only a label, and fat always runs down the side. A chart with fat across the
  top is misread, whatever its corner says.
- Changing the constants for SNF, in old/milk_rates.py, does nothing until the program is built
  again.

## What's proved
A rule that's proved holds for every chart, set of terms and list of deliveries or dues, in a run
that finishes. These rules all rely on the jobs in the next section, which are only tested.
- **The repair.** In a repaired chart, more fat or SNF never lowers the rate, no cell is below its
  old rate, and none is raised more than it has to be. What `repair` prints reads back as that same
  chart, and needs no more repair.
- **The audit.** It finds every gap and reversal once, with the right repair, and no other cell. It
  passes a chart exactly when a repair would change nothing.
- **The new payment.** A reading gets the band that it's in, even exactly on the lower edge. A
  delivery earns what the repaired chart and the terms say, to the nearest paisa, and never less
  than zero. More litres, fat or SNF in it never lower what it earns, or the farmer's To pay.
- **Typing slips.** No delivery with fat above 15 or CLR above 40 is paid, and no term is applied
  without a name of its own.
- **The statements.** Each farmer with milk in the period has one statement, which is the sum of
  just that farmer's deliveries. The statements add up to the center's totals, and two periods
  that meet end to end earn exactly what the whole span does.
- **The warnings.** `pay` and `payout` say so whenever they pay from a repaired cell, with the exact
  cost. They also print a notice whenever the period leaves out a row.
- **The dues.** A farmer repays only that farmer's own dues, oldest first. Recovered is the least of
  what's owed, the share of Earned, and what's earned above any spared amount. Every paisa of a
  farmer's dues is either recovered or carried, and Earned is always Recovered plus To pay.

## What's only tested
These jobs are tried on many examples, which can't rule out every mistake.
- Reading the deliveries, terms, dues and options is only tested, and so is accepting the good ones
  and refusing other bad ones. Reading a well-formed chart is proved, unless it has a blank row, a
  corner of several lines, or the byte-order mark that Excel often adds.
- Deciding which names are the same, or can't be used, is only tested.
- Every SNF and old payment comes from the Python module, which is only tested. Each run checks that
  it gives one answer for each delivery, and that each is a number that isn't negative.
- Passing each step's result to the next, and printing the tables, notes and errors, is only tested.
  That includes the words, counts and dates in the notice of what's left out.
- It's only tested that a carried due keeps its date, spelling and item, and that what `carry`
  prints reads back as the same dues.

The largest test runs a year of 146,000 deliveries and 5,000 dues through every command, and
compares the results with a separate model.

## For programmers
`stet prove --thorough` checks the proofs, and `stet prove --list-claims` prints exactly what they
say. `stet test --thorough --scripts` runs the tests. Start reading at src/main.stet, and then
src/books.stet, which every payment goes through. The tests of whole commands are in src/commands/,
with a file for each subject.
