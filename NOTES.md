# Notes

## Open questions about the spec
The spec gives no formula, file format or terms, so these are the choices that were made.

- **Which estimate does the center use?** Richmond's formula, `SNF = CLR / 4 + 0.21 × fat + 0.36`,
  from a lactometer reading that's already corrected for temperature. Dairies differ in the
  constants, which are at the top of old/milk_rates.py.
- **What are "both payments"?** The old one is the Python module's, from the chart as it stands,
  with no deductions or incentives. The new one uses the repaired chart and the center's terms.
- **What is a gap?** An empty cell. A band runs up to the next band's edge, so there's nothing
  between two bands.
- **What does milk earn if it's below the chart, or in a gap with no priced cell at or below it?**
  Nothing, since there's no rate to go by. Such deliveries are pointed out, and never dropped.
- **May deductions be more than the milk earns?** No. They stop at zero, for each delivery.
- **Should an unlikely reading be refused, such as 41 typed for 4.1?** The spec sets no limits, so
  only impossible ones are. Anything above the chart gets its top band.

## Rules that must always hold
1. Better milk never earns less: in a repaired chart, more fat or more solids never lowers the rate,
   and deductions and incentives don't undo that.
2. A repair never takes anything from me: no cell is below its old rate.
3. The center pays no more for a repair than it has to: no cell could be any lower.
4. A reading exactly on a band's lower edge gets that band.
5. My statement equals the sum of my deliveries, in paise, with none left out or counted twice.
6. I never owe money for bringing milk.
