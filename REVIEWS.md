# Reviews
Each review describes the program at the commit that it names. Both bugs below have since been
fixed, by the rule that a row is one line. README.md has today's limits.

## 2027-01-08, second review, at 7c27d06
This looked where the review below didn't, and found one more bug in reading files.

### Bug: ditto marks give one farmer another's milk or dues, if a note takes two lines
Every row of this register is whole, unlike in the bug below. Meena's note is properly quoted.

    date,farmer,shift,litres,fat,clr,note
    2027-01-01,Asha,morning,10,4.1,29.5,
    2027-01-01,Ravi,",2,4.1,29.5,
    2027-01-01,Meena,",20,4.1,29.5,"late
    new can"

**The right answer** is exit code 2 and an error for line 3, as it is with the note on one line.
NOTES.md lets a cell take several lines, and with `morning` for both marks, all three are paid
rightly. Rule 5 makes a statement the sum of the farmer's own deliveries, with none left out.

**What it did.** `tmp/main pay sample/chart.csv register.csv` exits with 0. Ravi brought 2 litres,
worth Rs 68.00, and is paid for Meena's 20. She gets nothing. `statements` does the same, and
`payout` also lost 50 good rows that were put between the two marks.

    Farmer  Litres  Old Rs   New Rs  Change
    Asha     10.00  327.00   340.00  +13.00
    Ravi     20.00  654.00   680.00  +26.00
    Total    30.00  981.00  1020.00  +39.00

In dues, it breaks rule 16. With this file, and Rs 680 earned by each of Ravi and Meena, `payout`
says that Ravi owes Rs 900 and takes Rs 340 from him, though he owes 50. Meena owes nothing. `carry`
keeps the rest under Ravi's name, and the next payday takes another Rs 340.

    date,farmer,item,amount,note
    2027-01-01,Asha,Feed,100,
    2027-01-01,Ravi,",50,
    2027-01-01,Meena,",900,"3 bags
    signed"

A cell of two lines that comes before the first mark, in its row, also gets past. That lost a due,
and an incentive from a file of terms.

### For the owner to decide
Each of these was tried, exits with 0 and isn't in the list below.
- **A slip in the chart's best or poorest cell passes the audit.** In the sample's repaired chart,
  439.0 for 43.90 pays Rs 4390 for 10 litres, and 2.86 for 28.60 pays Rs 28.60. Neither is a
  reversal, so there's no line about repaired cells.
- **A chart that has lost its last rows is accepted,** since the top band has no end. Without two
  of them, the sample's deliveries earn Rs 92.20 less, with no note.
- **Evening milk in its own columns isn't paid.** `litres pm`, `fat pm` and `clr pm` are ignored as
  extra columns, and nothing lists the columns that were ignored.
- **Names that have turned into question marks are one farmer.** A spreadsheet can save Indian
  names that way if it doesn't use UTF-8. Two cans under `???` were added up, and repaid one due.
- **More names that look alike are two farmers:** D'Souza with a straight or a curly apostrophe,
  Ram 12 and Ram १२, आशा typed with अ and ा, and Malayalam's two ways to type the end of രാമൻ.
  Nothing is recovered, and the due shows as "no deliveries".
- **A due's date can hide it, or be overlooked.** With `--to`, one dated 2072 for 2027 is nowhere in
  the payout. Without `--to`, January's milk repaid Rs 224.95 of an instalment that's dated in June.
- **Forgetting `--terms` on `carry`** changes the dues, as forgetting `--spare` does. After
  README.md's first payday, Asha owes Rs 289.50, and not 290.48.
- **`carry` writes an item such as `=1+1` as it is,** so a spreadsheet may run it as a formula.

### What else was tried
- 600 random charts with edges of up to four places, zero rates, gaps and ties, against a new model.
  The audit's cells, reasons, counts and exit code agreed. So did the fat, SNF and notes of 36,000
  statement rows, and each Old Rs was what the Python module gives when it's called directly.
- 600 files with a bad row after blank rows, cells of several lines and mixed line endings. Each was
  refused with the right line number.
- UTF-16, semicolons, lone CRs, other forms of date, odd terms, misplaced arguments, one pipe given
  as two files, and `carry` appended to its own file. None gave a wrong answer.
- Starting it through a link, with no environment, with bad Python settings, with closed standard
  streams, and 24 times at once. A slow pipe, and a register replaced during a run, did no harm.
- Killing its Python process at four moments. Each run exited with 101, and printed no payments.
- A million blank rows, a note of a million lines, and a name with 200,000 accents took 0.1 s each.
  4 million deliveries with Devanagari names took 34 s and 3 GB, and their total was right.

## 2027-01-08, at 8c86620
One bug was found, in reading files. None was found in the repair, prices, recoveries or `--spare`.

### Bug: ditto marks still lose rows without a word, if one row is a cell short
In this hand-typed register, Ravi's row leaves off the comma before its empty note.

    date,farmer,litres,fat,clr,shift,note
    2027-01-01,Asha,10,4.1,29.5,morning,new can
    2027-01-01,Ravi,10,4.1,29.5,"
    2027-01-01,Meena,10,4.1,29.5,",late

**The right answer** is exit code 2 and an error for line 3. README.md speaks of "refusing a row
that stray quotes have joined to the next", and rule 5 leaves no delivery out. Either slip alone is
refused: add the comma, or write `morning` for both marks. NOTES.md's test for stray quotes only
covers whole rows, but no owner would want a farmer dropped.

**What it did.** `tmp/main pay sample/chart.csv register.csv` exits with 0, and Meena's Rs 340.00 is
gone. `payout` and `statements` leave her out too.

    Farmer  Litres  Old Rs  New Rs  Change
    Asha     10.00  327.00  340.00  +13.00
    Ravi     10.00  327.00  340.00  +13.00
    Total    20.00  654.00  680.00  +26.00

With 50 good rows between Ravi's and Meena's, the output is the same, so all 51 are lost. The same
typing made `carry` drop a due of Rs 300, and lost an incentive from a file of terms.

### For the owner to decide
Each of these was tried, and can cost someone money. All but the last three are known from
README.md, NOTES.md or an earlier ticket. Figures are from the sample's chart.
- **`carry` can disagree with `payout`.** Take README.md's payday with `--spare 250`, and forget
  that option on `carry`. Asha is paid in full, yet her dues fall from Rs 400.00 to 290.48.
- **No payday is remembered.** Settling README.md's first day again from its carried file takes
  another Rs 109.52 from Asha. Leaving `--from` off the second pays Rs 1606.44, and not 592.20.
- **`carry` sent to its own file** leaves that file empty, and exits with 2.
- **Typing slips are paid.** A pasted row is paid or owed twice, and 65 litres for 6.5 earn Rs 2210.
  A repair that's saved with 286.0 for 28.60 pays Rs 12894.70, with no line about repaired cells.
- **Names can merge or split farmers.** Ram, member 12, repaid Rs 170 for Ram, member 31, with the
  numbers in another column. `-do-` is paid as a farmer. The Kannada ರಮೇಶ್ is two farmers with and
  without an invisible U+200C at its end, so Rs 170 under each escaped recovery at `--spare 200`.
- **`--spare` also eases those above it,** with no note. Earning Rs 340 at `--spare 200` repays 140,
  and not 170. This is NOTES.md's open question.
- **A chart that's transposed, or has lost its SNF row,** is accepted. All milk then has "no rate".
- **A constant with three decimal places can cross a band.** With a fat factor of 0.215, fat 4.43
  and CLR 28.75 give SNF 8.49995, which is paid as 8.5. A changed constant also does nothing until
  the program is built again, which NOTES.md doesn't say.
- **A wrong year hides a row.** With `--from` and `--to`, a delivery dated 2026-01-02 for 2027-01-02
  isn't paid, and nothing says how many rows were outside the period.
- **A comma in an amount can pass.** Under `date,farmer,item,amount,note`, the row
  `2026-01-01,Om,Feed,1,500` is a due of Rs 1.00. Without the extra column, it's refused.
- **A file that's cut inside its last number** is read as it stands, so a due of 1500 can be 15.

### What else was tried
- 1,000 random paydays, comparing `pay`, `payout`, `carry` and the statements' closing lines with a
  new model. They had gaps, ties, readings on edges, `--spare` within a paisa of Earned, shuffled
  columns, blank rows and byte-order marks. All agreed.
- 2,000 dues with quotes, commas, line breaks, and control or invisible characters. Each of the
  1,248 that were accepted was carried, and read back the same.
- Every fat from 0 to 15, with CLR from 0 to 40 in steps of 0.05. All 1.2 million SNFs were exact.
- Ditto marks in every set of cells of three whole rows of dues. All 4,095 files were refused.
- Odd options, dates and amounts, amounts near 64 bits, empty, doubled, swapped and linked files,
  piping `repair` and `carry` back in, a full disk, and another milk_rates.py in the working folder.
- 1.2 million deliveries with 500,000 dues for one farmer, 150,000 farmers, a chart of 900,000
  cells, 1,000 terms, and 16,384 columns. None took more than 7 s.
