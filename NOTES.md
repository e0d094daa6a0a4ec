# Notes

## Open questions about the spec
None.

## Rules that must always hold
1. Better milk never earns less: in a repaired chart, more fat or more solids never lowers the rate,
   and deductions and incentives don't undo that.
2. A repair never takes anything from me: no cell is below its old rate.
3. The center pays no more for a repair than it has to: no cell could be any lower.
4. A reading exactly on a band's lower edge gets that band.
5. My statement equals the sum of my deliveries, in paise, with none left out or counted twice.
6. I never owe money for bringing milk.
7. I can check each row of my statement by hand: Chart + Plus - Less = Rate, and Rate times Litres
   is New Rs, to the nearest paisa.
8. The statements add up to the center's totals, in litres, old rupees and new rupees.
9. The audit lists each faulty cell once, with the rate that `repair` gives it, and exits with 1
   exactly when there's a cell to raise.
10. What `repair` prints reads back as the same chart, so it's safe to save it and pay from it.
11. Whenever `pay` or `payout` pays from a repaired cell, it says so, with the cost exact to the
    paisa and never negative.
12. No delivery with fat above 15 or CLR above 40 is paid.
13. No term is applied without a name of its own.
14. No paisa is lost or taken twice. For each farmer and the center, Earned is Recovered plus To
    pay, and the dues given equal Recovered plus what `carry` prints.
15. What `carry` prints always reads back as dues.
16. I never lose more than the share, or more than I owe, or anything for another farmer's dues.
17. Better milk never lowers my To pay, even if it takes me past the amount of `--spare`.
18. Periods that meet end to end earn me exactly what the whole span does.
19. If I earned no more than the amount of `--spare`, I'm paid all of it, and my dues are carried
    whole. If I earned more, I'm paid at least that amount, and otherwise repay as usual.
20. `carry` keeps control characters in names and items, so that a due stays with its farmer. A line
    break never gets that far.
21. Every line that isn't blank or the headings is read as its own delivery, due or term, or the
    file is refused.
22. `pay` and `payout` count every row that the period leaves out.

## Other rules
- SNF is estimated by Richmond's formula, `CLR / 4 + 0.21 × fat + 0.36`, from a lactometer reading
  that's already corrected for temperature. A center may change the constants, at the top of
  old/milk_rates.py. The estimate is only exact while they have at most two decimal places.
- The old payment is the Python module's, from the chart as it stands, with no deductions or
  incentives. The new one uses the repaired chart and the center's terms.
- A gap is an empty cell. A band runs up to the next band's edge, so nothing lies between two bands.
- Milk earns nothing if it's below the chart, or in a gap with no priced cell at or below it. Such
  deliveries are pointed out, and never dropped.
- Deductions stop at zero, for each delivery.
- A repeated row is a second delivery, since morning and evening may be alike.
- The chart's corner is only a label, and fat always runs down the side.
- One bad row stops the run, and nothing is printed but the error. So does an amount that's too
  large to count in 64 bits of paise.
- Numbers in the files are never rounded. A band's edge may have four decimal places, and all others
  two. A delivery is refused if its fat and estimated SNF come to more than 100%.
- A farmer is known by name alone, whatever its case, the spaces around it, or the kind and number
  of spaces between its words. Invisible characters are ignored, and can't be a whole name, but a
  joiner beside a virama is part of the spelling, unless it's a U+200C that ends its word. That one
  is as if it weren't there, so a U+200D after it is still beside the virama.
- A farmer's name needs a letter that can be seen, or a decimal digit, so `½` or a vowel sign alone
  isn't enough. It matches `-do-` as it would another farmer's name, so `- do -` is a name.
- With no `--from` or `--to`, the whole file of deliveries is one pay period. A delivery outside the
  period is checked but not priced, so its amount can't be too large.
- `payout`, `carry` and `statements --dues` all refuse a payday whose total Owed is too large to
  count. Dues after `--to` aren't added up.
- `--spare 0` changes no figure, but notes as `spared` a farmer who owes something and whose
  deliveries earned nothing. The note goes by Earned, so it appears with `--recover 0` too, and not
  for a farmer above the amount who repays less because of it.
- `--spare` is read as a chart's rate is, so `200.000` and `2e2` both mean Rs 200.
- Farmers are listed in the order of their first rows in the period, and deliveries in the file's
  order.
- Terms with different names add up, so two incentives for fat both apply to milk that reaches both
  thresholds. Their names are compared as farmers' are, whatever the rest of the row says.
- All the terms go in one file, and a second `--terms` is refused.
- Blank rows are ignored in all four files, even above the headings, and whatever their length.
  They still count toward an error's line number.
- A row whose only content is a quoted line break isn't blank, and is refused, except in a chart.
- A chart's corner may take several lines. But if the row's first and last lines each have the
  commas of a whole row, it's refused, since that's how stray quotes hide a row.
- The case of a heading is ignored in deliveries, terms and dues. Only a column that's used can't be
  repeated. Terms and dues may have any extra columns, even one for litres.
- An extra column for litres is refused in deliveries even if it's empty, and before any missing
  column is.
- A rate of 0 is a rate and not a gap, so terms apply to it. Equal rates aren't a reversal.
- A gap that can't be repaired is listed by every audit, but doesn't make it exit with 1.
- The repaired chart's corner cell is always `fat/snf`.
- With a saved repair as the chart, the new payments stay the same, but the old ones use its rates.
- `pay` prints its line about repaired cells even if they add Rs 0.00, and still exits with 0. A
  large count has commas, as in "1,200 deliveries". `statements` has no such line.
