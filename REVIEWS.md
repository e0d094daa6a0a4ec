# Reviews

## 2027-01-08, at 8c86620
One bug was found, in reading files. None was found in the repair, prices, recoveries or `--spare`.

### Bug: ditto marks still lose rows without a word, if one row is a cell short
In this hand-typed register, Ravi's row leaves off the comma before its empty note.

    date,farmer,litres,fat,clr,shift,note
    2027-01-01,Asha,10,4.1,29.5,morning,new can
    2027-01-01,Ravi,10,4.1,29.5,"
    2027-01-01,Meena,10,4.1,29.5,",late

**The right answer** is exit code 2 and an error for line 3. README.md speaks of "refusing a row
that stray quotes have joined to the next", and rule 5 leaves no delivery out. Either slip alone is
refused: add the comma, or write `morning` for both marks. NOTES.md's test for stray quotes only
covers whole rows, but no owner would want a farmer dropped.

**What it did.** `tmp/main pay sample/chart.csv register.csv` exits with 0, and Meena's Rs 340.00 is
gone. `payout` and `statements` leave her out too.

    Farmer  Litres  Old Rs  New Rs  Change
    Asha     10.00  327.00  340.00  +13.00
    Ravi     10.00  327.00  340.00  +13.00
    Total    20.00  654.00  680.00  +26.00

With 50 good rows between Ravi's and Meena's, the output is the same, so all 51 are lost. The same
typing made `carry` drop a due of Rs 300, and lost an incentive from a file of terms.

### For the owner to decide
Each of these was tried, and can cost someone money. All but the last three are known from
README.md, NOTES.md or an earlier ticket. Figures are from the sample's chart.
- **`carry` can disagree with `payout`.** Take README.md's payday with `--spare 250`, and forget
  that option on `carry`. Asha is paid in full, yet her dues fall from Rs 400.00 to 290.48.
- **No payday is remembered.** Settling README.md's first day again from its carried file takes
  another Rs 109.52 from Asha. Leaving `--from` off the second pays Rs 1606.44, and not 592.20.
- **`carry` sent to its own file** leaves that file empty, and exits with 2.
- **Typing slips are paid.** A pasted row is paid or owed twice, and 65 litres for 6.5 earn Rs 2210.
  A repair that's saved with 286.0 for 28.60 pays Rs 12894.70, with no line about repaired cells.
- **Names can merge or split farmers.** Ram, member 12, repaid Rs 170 for Ram, member 31, with the
  numbers in another column. `-do-` is paid as a farmer. The Kannada ರಮೇಶ್ is two farmers with and
  without an invisible U+200C at its end, so Rs 170 under each escaped recovery at `--spare 200`.
- **`--spare` also eases those above it,** with no note. Earning Rs 340 at `--spare 200` repays 140,
  and not 170. This is NOTES.md's open question.
- **A chart that's transposed, or has lost its SNF row,** is accepted. All milk then has "no rate".
- **A constant with three decimal places can cross a band.** With a fat factor of 0.215, fat 4.43
  and CLR 28.75 give SNF 8.49995, which is paid as 8.5. A changed constant also does nothing until
  the program is built again, which NOTES.md doesn't say.
- **A wrong year hides a row.** With `--from` and `--to`, a delivery dated 2026-01-02 for 2027-01-02
  isn't paid, and nothing says how many rows were outside the period.
- **A comma in an amount can pass.** Under `date,farmer,item,amount,note`, the row
  `2026-01-01,Om,Feed,1,500` is a due of Rs 1.00. Without the extra column, it's refused.
- **A file that's cut inside its last number** is read as it stands, so a due of 1500 can be 15.

### What else was tried
- 1,000 random paydays, comparing `pay`, `payout`, `carry` and the statements' closing lines with a
  new model. They had gaps, ties, readings on edges, `--spare` within a paisa of Earned, shuffled
  columns, blank rows and byte-order marks. All agreed.
- 2,000 dues with quotes, commas, line breaks, and control or invisible characters. Each of the
  1,248 that were accepted was carried, and read back the same.
- Every fat from 0 to 15, with CLR from 0 to 40 in steps of 0.05. All 1.2 million SNFs were exact.
- Ditto marks in every set of cells of three whole rows of dues. All 4,095 files were refused.
- Odd options, dates and amounts, amounts near 64 bits, empty, doubled, swapped and linked files,
  piping `repair` and `carry` back in, a full disk, and another milk_rates.py in the working folder.
- 1.2 million deliveries with 500,000 dues for one farmer, 150,000 farmers, a chart of 900,000
  cells, 1,000 terms, and 16,384 columns. None took more than 7 s.
