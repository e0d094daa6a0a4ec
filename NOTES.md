# Notes

## Open questions about the spec
None.

## Rules that must always hold
"I" is a farmer.
1. A repair is the smallest raise after which better milk never earns less. More fat or more solids
   never lowers the rate, even with deductions and incentives. No cell is below its old rate, and
   none could be any lower than it is.
2. A reading exactly on a band's lower edge gets that band.
3. The audit lists each faulty cell once, with the rate that `repair` gives it, and exits with 1
   exactly when there's a cell to raise. A gap that can't be repaired is listed, but isn't one.
4. What `repair` prints reads back as the same chart, so it's safe to save it and pay from it.
5. Every line that isn't blank or the headings is read as its own delivery, due or term, or the
   file is refused.
6. No delivery with fat above 15 or CLR above 40 is paid.
7. No term is applied without a name of its own.
8. I never owe money for bringing milk.
9. I can check each row of my statement by hand: Chart + Plus - Less = Rate, and Rate times Litres
   is New Rs, to the nearest paisa.
10. My statement equals the sum of my deliveries, in paise, with none left out or counted twice. The
    statements add up to the center's totals, in litres, old rupees and new rupees.
11. Whenever `pay` or `payout` pays from a repaired cell, it says so, with the cost exact to the
    paisa and never negative.
12. `pay` and `payout` count every row that the period leaves out.
13. Periods that meet end to end earn me exactly what the whole span does.
14. No paisa is lost or taken twice. For each farmer and the center, Earned is Recovered plus To
    pay, and the dues given equal Recovered plus what `carry` prints.
15. I never lose more than the share, or more than I owe, or anything for another farmer's dues. If
    I earned no more than the amount of `--spare`, I'm paid all of it, and my dues are carried
    whole. If I earned more, I'm paid at least that amount, and otherwise repay as usual.
16. Better milk never lowers my To pay, even if it takes me past the amount of `--spare`.
17. What `carry` prints always reads back as dues. It keeps the control characters in names and
    items, so that a due stays with its farmer.

## Other rules
### Prices
- The estimate of SNF is only exact while its constants have at most two decimal places.
- The old payment is from the chart as it's given, even if that's a saved repair, and has no
  deductions or incentives.
- Milk has no rate if it's below the chart, or in a gap with no priced cell at or below it. Such
  deliveries are pointed out, and never dropped.
- A rate of 0 is a rate and not a gap, so terms apply to it. Equal rates aren't a reversal.
- Terms add up, so two incentives for fat both apply to milk that reaches both thresholds.

### Files
- One bad row stops the run, and nothing is printed but the error. So does an amount that's too
  large to count in 64 bits of paise.
- Numbers in the files are never rounded. A band's edge may have four decimal places, and all others
  two. A delivery is refused if its fat and estimated SNF come to more than 100%.
- All the terms go in one file, and a second `--terms` is refused.
- Blank rows are ignored in all four files, even above the headings, and whatever their length.
  They still count toward an error's line number. A row whose only content is a quoted line break
  isn't blank, and is refused, except in a chart.
- A chart's corner may take several lines. But if the row's first and last lines each have the
  commas of a whole row, it's refused, since that's how stray quotes hide a row.
- The case of a heading is ignored in deliveries, terms and dues. Only a column that's used can't be
  repeated. Terms and dues may have any extra columns, even one for litres.
- An extra column for litres is refused in deliveries even if it's empty, and before any missing
  column is.

### Names
- Any kind of space between a name's words matches any other. Invisible characters can't be a whole
  name.
- A U+200D after a U+200C that ends its word still counts as beside the virama.
- The letter or digit that a farmer's name needs is a letter that can be seen, or a decimal digit,
  so `½` or a vowel sign alone isn't enough. A name matches `-do-` as it would another farmer's
  name, so `- do -` is a name.

### Paydays
- A delivery outside the period isn't priced, and dues after `--to` aren't added up, so neither can
  make an amount too large. `payout`, `carry` and `statements --dues` all refuse a payday whose
  total Owed is too large to count.
- `payout` reports a bad file of dues before a fault in pricing the milk. `carry` and `statements`
  report the fault in pricing first.
- Dues of one date are recovered in the file's order, and `carry` keeps the file's order.
- `--spare 0` changes no figure, but notes as `spared` a farmer who owes something and whose
  deliveries earned nothing. The note goes by Earned, so it appears with `--recover 0` too, and not
  for a farmer above the amount who repays less because of it.
- `--spare` is read as a chart's rate is, so `200.000` and `2e2` both mean Rs 200.

### Output
- Farmers are listed in the order of their first rows in the period, and deliveries in the file's
  order.
- A statement's Less is what was taken, which is at most Chart + Plus.
- The audit lists cells in the chart's order.
- The repaired chart's corner cell is always `fat/snf`.
- `pay` prints its line about repaired cells even if they add Rs 0.00, and still exits with 0. A
  large count has commas, as in "1,200 deliveries". `statements` has no such line.
