# milk-chart

Audits a milk collection center's price chart, which pays by fat and solids-not-fat (SNF). It finds
the cells where better milk earns less, proposes the smallest upward repairs, and prints each
farmer's old and new payments. It also settles a payday, less what farmers owe for feed and
advances.

The center's older Python module, old/milk_rates.py, still estimates SNF from the lactometer, and
works out the old payment with its truncated floats. The new payment uses the repaired chart, exact
bands, and the center's incentives and deductions.

## Running it
Build it with `stet build`, which needs Python 3.11 or later and a C compiler. Keep the folder
tmp/main.foreign beside the program. It only reads the files that you name, and changes none.

    $ tmp/main audit sample/chart.csv
    Fat  SNF  Fault      Rate  Repair  Because
    3.0  8.0  gap           -       -  no poorer milk has a rate
    3.8  8.7  reversal  32.30   32.70  fat 3.8, SNF 8.5 earns 32.70
    4.5  8.5  gap           -   35.20  fat 4.5, SNF 8.3 earns 35.20
    5.0  9.0  reversal  35.90   38.60  fat 5.0, SNF 8.7 earns 38.60

    2 reversals and 2 gaps. The smallest repair raises 3 cells.

    $ tmp/main pay sample/chart.csv sample/deliveries.csv --terms sample/terms.csv
    Farmer        Litres   Old Rs   New Rs   Change
    Asha Patil     13.50   438.64   445.85    +7.21
    Ravi Jadhav    22.00   875.00   917.40   +42.40
    Meena Shinde    8.75   147.15   297.31  +150.16
    Ganesh More    15.50   239.20   228.80   -10.40  no rate for 1 delivery
    Total          59.75  1699.99  1889.36  +189.37

    Repaired cells add Rs 181.31 to the new total, on 3 deliveries. Run audit to see them.

That last line appears if any delivery is in a cell that the repair raised or filled. Its amount is
the new total, less what the same deliveries would earn from the unrepaired chart, by exact bands
and with the same terms. Look at it before you pay, since one rate that's typed too high raises the
cells for all better milk.

`statements` shows how each delivery was priced, and `repair` prints the repaired chart as CSV.

    $ tmp/main statements sample/chart.csv sample/deliveries.csv --terms sample/terms.csv
    $ tmp/main repair sample/chart.csv > tmp/repaired.csv

It exits with 1 if an audit finds a cell to raise, 2 for bad input, and 3 if output was lost or the
Python module's answer can't be used. If that module raises an exception, it exits with 101.

## Paydays
Every command that reads deliveries takes `--from DATE` and `--to DATE`, each optional and
inclusive. Deliveries outside the period are still checked, but aren't paid.

So that a wrong year can't hide a row, `pay` and `payout` end by counting the deliveries before the
period, with the earliest date, and those after it, with the latest. `payout` also counts the dues
after it. A line with nothing to count is left off, and `statements` and `carry` have none.

`payout` recovers what each farmer owes, oldest first, up to half of the period's New Rs, rounded
down to the paisa. `--recover PERCENT` sets another share, from 0 to 100. A due is owed unless it's
dated after `--to`. `carry` prints the dues for the next payday, so give it the same files and
options. The sample has only two days, so here each is a payday.

    $ milk="sample/chart.csv sample/deliveries.csv --terms sample/terms.csv"
    $ tmp/main payout $milk sample/dues.csv --from 2027-01-01 --to 2027-01-01
    Farmer         Earned    Owed  Recovered   To pay  Still owed
    Asha Patil     219.05  400.00     109.52   109.53      290.48
    Ravi Jadhav    524.40    0.00       0.00   524.40        0.00
    Meena Shinde   151.51    0.00       0.00   151.51        0.00
    Ganesh More    228.80    0.00       0.00   228.80        0.00
    Om Pawar         0.00   75.00       0.00     0.00       75.00  no deliveries
    Total         1123.76  475.00     109.52  1014.24      365.48

    Repaired cells add Rs 151.51 to the new total, on 1 delivery. Run audit to see them.

    Left out 4 deliveries after the period, the latest dated 2027-01-02.
    Left out 1 due after the period, the latest dated 2027-01-02.

    $ tmp/main carry $milk sample/dues.csv --from 2027-01-01 --to 2027-01-01 > tmp/dues-2.csv
    $ cat tmp/dues-2.csv
    date,farmer,item,amount
    2026-12-28,Asha Patil,Advance,290.48
    2027-01-02,Ravi Jadhav,Vet,60.00
    2026-12-30,Om Pawar,Feed,75.00

**Never send `carry`'s output to the file that it's reading.** The shell empties that file before
the program starts, and the dues are lost. Use a new name for each payday, and keep the old files.

Add any new bills to the carried file, and settle the second payday from it.

    $ tmp/main payout $milk tmp/dues-2.csv --from 2027-01-02 --to 2027-01-02
    Farmer        Earned    Owed  Recovered  To pay  Still owed
    Asha Patil    226.80  290.48     113.40  113.40      177.08
    Ravi Jadhav   393.00   60.00      60.00  333.00        0.00
    Meena Shinde  145.80    0.00       0.00  145.80        0.00
    Ganesh More     0.00    0.00       0.00    0.00        0.00  no rate for 1 delivery
    Om Pawar        0.00   75.00       0.00    0.00       75.00  no deliveries
    Total         765.60  425.48     173.40  592.20      252.08

    Repaired cells add Rs 29.80 to the new total, on 2 deliveries. Run audit to see them.

    Left out 4 deliveries before the period, the earliest dated 2027-01-01.

    $ tmp/main carry $milk tmp/dues-2.csv --from 2027-01-02 --to 2027-01-02 > tmp/dues-3.csv

Check each row that says "no deliveries", since its name may be mistyped. `statements --dues FILE`
ends each farmer's page with what was recovered for each due, and takes `--recover` too.

### Sparing the smallest earners
`payout`, `carry` and `statements --dues` take `--spare RUPEES`, which is zero or more, with at most
two decimal places. Nothing is recovered from a farmer who earned that amount or less in the period.
The dues aren't forgiven: they're still owed, and `carry` keeps them whole. `payout` notes such a
farmer as "spared", if the farmer has deliveries and owes something.

    $ tmp/main payout $milk sample/dues.csv --to 2027-01-01 --spare 250
    Farmer         Earned    Owed  Recovered   To pay  Still owed
    Asha Patil     219.05  400.00       0.00   219.05      400.00  spared
    Ravi Jadhav    524.40    0.00       0.00   524.40        0.00
    Meena Shinde   151.51    0.00       0.00   151.51        0.00
    Ganesh More    228.80    0.00       0.00   228.80        0.00
    Om Pawar         0.00   75.00       0.00     0.00       75.00  no deliveries
    Total         1123.76  475.00       0.00  1123.76      475.00

    Repaired cells add Rs 151.51 to the new total, on 1 delivery. Run audit to see them.

    Left out 4 deliveries after the period, the latest dated 2027-01-02.
    Left out 1 due after the period, the latest dated 2027-01-02.

Farmers who earn more go on repaying, oldest due first and within the share, but **are never left
with less than the spared amount.** Otherwise better milk could mean less to take home. With
`--spare 200` and the usual share, a farmer who owes Rs 400 is settled like this:

| Earned | Recovered | To pay |
|-:|-:|-:|
| 200.00 | 0.00 | 200.00 |
| 210.00 | 10.00 | 200.00 |
| 400.00 | 200.00 | 200.00 |
| 680.00 | 340.00 | 340.00 |

## The files
All four are CSV, and sample/ has one of each.
- **The chart** has the lower edges of the SNF bands across the top, those of the fat bands down the
  side, and rupees per litre in the cells. A band runs up to the next edge, and the last has no top.
- **Deliveries** have a `date`, `farmer`, `litres`, `fat` and `clr`, which is the corrected
  lactometer reading. SNF is estimated as `clr / 4 + 0.21 × fat + 0.36`. A delivery is refused if
  its fat is above 15 or its CLR is above 40, as when a decimal point is lost. Exactly 15 and 40 are
  accepted, and these limits don't apply to a chart's edges or a term's threshold.
  Each delivery needs its own row, so the file is refused if an extra column's heading contains
  `litres` in any case, as `Litres PM` does. Other extra columns, such as `rate per litre`, are
  ignored.
- **Terms** are optional. Each has a `name`, a `kind` (incentive or deduction) and rupees
  `per_litre`. With a `measure` (fat, snf or litres) and a `threshold`, an incentive applies from
  the threshold up, and a deduction below it. With both cells empty, it always applies. A term is
  refused if its name is blank or the same as an earlier one's.
- **Dues** have a `date`, a `farmer`, an `item` that isn't blank, and an `amount` in rupees that's
  above zero. Farmers' names match as they do in deliveries.

**A farmer's name** must have a letter or a digit, of any script, and can't be `-do-`, whatever its
case. Otherwise all the names that a spreadsheet has saved as `???` would be one farmer. Such a row
is refused in deliveries and dues, whatever its date. Items and terms' names have no such rule.

**Names match** whatever their case, extra spaces or invisible characters, and `’` (U+2019) matches
`'`. A joiner (U+200C or U+200D) beside a virama is part of the spelling, but U+200C is ignored if
no visible character follows it in its word. This goes for terms' names too, and doesn't change how
a name is printed.

**A row is one line** in deliveries, terms and dues, since otherwise two ditto marks (`"`) would
join the rows between them. A line break (LF or CR) in any cell is refused, even in a heading or an
extra column, and the error gives the line where that row starts. So a note, a name or an item of
several lines has to be put on one, even in a file that was carried earlier. Quoted commas and
doubled quotes work, and `carry` keeps other control characters.

A delivery earns its litres times its cell's rate plus incentives less deductions, to the nearest
paisa, with a half going to the farmer. It never earns less than zero, and milk with no rate earns
nothing.

## Limits
- A repeated row is a second delivery, so a day that's pasted twice is paid twice. Likewise, a due
  that's pasted twice is owed twice.
- Evening milk under a heading without `litres`, such as `evening` or `liters pm`, is ignored.
- Litres, rates, terms' amounts and dues have no limits, since sizes differ between centers. So a
  lost decimal point in one of them isn't refused.
- An unquoted `1,500` is two cells, so it can be read as 1 in a row that's otherwise a cell short.
- A chart or a number that's cut short is read as it stands. A chart that has lost its last rows
  pays less, and a due of 1500 in a file that ends at 15 is Rs 15.
- The program keeps no record of past paydays. Periods that overlap pay for the same milk twice, and
  settling a period again from its own carried file recovers a second share.
- Without `--to`, even a due that's dated in the future is owed.
- Farmers are known by name alone, even if another column tells them apart. Two with one name need a
  member number in the name, as in `Ram 12` and `Ram 31`.
- Other names that look alike are different farmers, as `Ram 12` and `Ram १२` are.
- Ditto words other than `-do-`, such as `do` and `same`, are taken for names.
- The chart's corner is only a label, and fat always runs down the side. A chart with fat across the
  top is misread, whatever its corner says.
- Changing the constants for SNF, in old/milk_rates.py, does nothing until the program is built
  again.

## What's proved
These hold for every chart, set of terms and list of deliveries or dues, in a run that finishes.
They rely on four jobs that are only tested:
- reading the deliveries, terms, dues and options, with nothing lost or misread
- deciding which names are the same, or can't be used
- working out SNF and the old amounts, in Python
- passing each step's result to the next, and printing the tables and the carried dues

**The chart**
- In a repaired chart, more fat or more solids never lowers the rate, and no cell is below its old
  rate. No other chart that meets those two rules pays less in any cell. A gap counts as lower than
  any rate.
- A reading gets the band that it's in, and one exactly on a lower edge gets that band.
- What `repair` prints reads back as exactly the repaired chart, and a second repair changes
  nothing. So a saved repair passes the audit, and gives the same new amounts. This doesn't cover
  what a spreadsheet or an editor does to the file.
- A chart has exactly the numbers in its file, and a well-formed chart is never refused if its
  corner's label is on one line. For a file with a blank row, or with the byte-order mark that Excel
  often adds, this is only tested.

**The audit**
- It finds every gap and reversal, once each and in the chart's order, and no other cell.
- Each finding has the right kind and the cell's own rate. Its repair is the rate in the repaired
  chart, and the cell that it names is for poorer milk and does pay that rate.
- Its exit code is 1 if a repair would change the chart, and 0 if not. Turning the findings into
  text, with the counts in its last line, is only tested.

**A delivery**
- None with fat above 15 or CLR above 40 is paid. Accepting those up to the limits is only tested.
- No term is applied unless it has a name that no other term has. Accepting terms whose names differ
  is only tested.
- An incentive applies from its threshold up, and a deduction below it. Milk that's exactly on a
  threshold gets the incentive, and not the deduction.
- On a statement, Chart is the rate in the repaired chart, Plus is all the incentives that apply,
  and Less is all the deductions, up to Chart + Plus. Milk with no rate has none of them, and earns
  nothing.
- Chart + Plus - Less = Rate, and Rate times Litres is New Rs, to the nearest paisa with a half
  going to the farmer. It's never negative. A statement's row holds exactly these figures.
- Whatever the chart and terms, more litres, fat or SNF in a delivery never makes it earn less.

**The statements**
- Each farmer has one statement, with all of that farmer's deliveries and no others.
- A statement's litres, old amount and new amount are the sums of its deliveries', and all three add
  up to the center's totals. The cells of a row of totals hold exactly those sums.
- Working out one delivery's new price, or adding up the statements, only fails for a figure that's
  too large to hold. That no other step refuses good deliveries is only tested.

**The cost of a repair**
- `pay` and `payout` follow their tables with the line about repaired cells exactly when a delivery
  is in one. The line has the number of those deliveries, and their cost, exact to the paisa and
  never negative.
- Working out that cost only fails if a new price or the new total is itself too large to hold.

**A payday**
- A period has just the deliveries from its first day to its last, in their order. Two periods that
  meet end to end earn a farmer exactly what the whole span does.
- Each delivery is in the period, or is listed once as before or after it, as its date says. Each
  due is owed, or is listed as after it. `pay` and `payout` end with the notice that's made from
  those lists, which is empty only if they are. Its words, counts and dates are only tested.
- Each farmer who has a statement or owes something is settled once, against all of that farmer's
  owed dues and no others. Earned is the statement's New Rs, or nothing without one.
- Recovered is the least of three amounts: what's owed, the share of Earned (rounded down), and
  what's earned above any spared amount. Nothing is taken for a due until the older ones are
  cleared, with ties in the file's order.
- A farmer who earned no more than the spared amount is paid all of it, and each of that farmer's
  dues is carried whole. One who earned more is paid at least that amount.
- With the same dues, share and spared amount, more litres, fat or SNF in any of a farmer's
  deliveries never lowers To pay. More milk in all can still pay less if it comes in smaller cans,
  which may miss an incentive for litres.
- For each farmer in the payout, and for the center, Earned is Recovered plus To pay, and the dues
  given equal Recovered plus those carried. A payout row's cells hold exactly its five figures.
- Carried dues are in the file's order. Those after `--to` are unchanged, as a spared farmer's are.
  That the others keep their own dates, spellings and items is only tested.
- Settling the statements against the dues only fails if the center's Earned or Owed is too large to
  hold.

## What's checked on every run
- The Python module gives one answer for each delivery, and each is a number that isn't negative.
- An edge's short form, such as 8.5, reads back as that edge. If it didn't, `repair` would print all
  four places, so the proof above doesn't depend on it.

## What's only tested
- The Python module, and the passing of numbers to and from it, so every SNF and old amount. Tests
  show that its estimate, rounded to four places, is the formula's exact value.
- Reading the rows of the deliveries and the terms. Once a row is read, it's proved that a delivery
  keeps its date, litres and fat, and a term its measure and threshold. That a delivery keeps its
  farmer, and a term its kind and amount, is only tested.
- Reading the dues, and that what `carry` prints reads back as the same dues. That's tried on
  generated dues, and on names and items with commas, quotes and control characters.
- The lines that end a statement with dues.
- Reading `--from`, `--to`, `--recover` and `--spare`, and refusing bad options.
- That each line of the deliveries, terms and dues is read as its own row, or the file is refused.
  That's tried on every mix of up to seven letters, commas, quotes and line breaks.
- Refusing an extra column of litres, and a farmer's name that's `-do-` or has no letter or digit.
- Refusing a chart whose rows stray quotes have joined.
- The order of the farmers, and the code in main that opens the files, passes each step's result to
  the next, prints and exits.
- Putting the rows together under their headings, and their other cells: the date, fat, SNF, change
  and notes. Error messages are only tested too.

test/full_year.py runs 146,000 deliveries through the built program. It compares each row of the
audit, the repair, the statements and the payments, and the repair's cost, with a separate model. It
does the same for four paydays in a row, which start from 5,000 dues, and for one that spares half
of the farmers.
