// Reads the register of deliveries, and has the older module estimate each one's solids.
import csv
import time
import ./names { FarmerName }
import ./old_module { BadAnswer, OldModule, Sample }
import ./records
import ./units { Entry, Litres, Milk, Reading, is_same_number, to_percent }

// This isn't built on PercentEntry, whose message would give the wrong limit for 410.
type Fat = Entry where 0 <= it <= 15, "must be a percentage from 0 to 15"

// The corrected lactometer reading. 28.0 means a density of 1.028.
pub type Clr = Entry where it >= 0, "can't be negative", it <= 40, "can't be above 40"

data Row { date: time.Date, farmer: FarmerName, litres: Litres, fat: Fat, clr: Clr }
Row is csv.Csv

// `farmer_key` is the same for every way of typing the farmer's name.
pub type Delivery {
  pub readonly date: time.Date,
  pub readonly farmer: Text,
  pub readonly farmer_key: Text,
  pub readonly clr: Clr,
  pub readonly milk: Milk,
}
  // Nobody is paid for a reading so high that it must be a typing slip.
  claim @milk.fat <= 15 and @clr <= 40

pub data ImpossibleMilk { line: Size }

ImpossibleMilk is Shown {
  fn text(self) -> Text { "line {@line}: fat and estimated SNF come to more than 100%" }
}

pub data ExtraLitres { line: Size, heading: Text }

ExtraLitres is Shown {
  fn text(self) -> Text {
    column = "the column \"{@heading}\""
    "line {@line}: {column} wouldn't be paid, since each delivery needs its own row"
  }
}

// Evening milk in a column of its own would be ignored, and so go unpaid.
fn refuse_litres(line: Size, heading: Str) {
  if heading.lower_ascii().contains("litres") { fail ExtraLitres { line, heading } }
}

pub fn read(text: Str) -> List<Delivery> {
  rows = records.read_checking_extras<Row>(text, refuse_litres)
  samples = rows.map(((_, row)) => Sample { fat: F64(row.fat), clr: F64(row.clr) })
  :ok(estimates) = OldModule.estimate_solids(samples) else fail BadAnswer {}
  if estimates.size != rows.size { fail BadAnswer {} }

  List.filled_by(rows.size, at => with_solids(rows[at].0, rows[at].1, estimates[at]))
}

fn with_solids(line: Size, row: Row, estimate: F64) -> Delivery {
  // The farmer is paid for the litres and fat that were written down, and the milk is possible.
  claim if succeeds {
    result.date == row.date
      and result.clr == row.clr
      and result.milk.litres == row.litres
      and is_same_number(result.milk.fat, row.fat)
      and result.milk.fat + result.milk.solids <= 100
  }

  if estimate.is_nan() or estimate < 0 { fail BadAnswer {} }

  // The formula's true value has at most four places, so rounding to the nearest recovers it.
  // Truncating would drop a float such as 8.499999999999998 out of the band that begins at 8.5.
  solids = Reading.from_float(estimate, :half_even) else fail ImpossibleMilk { line }
  fat = to_percent(row.fat)
  if solids > 100 - fat { fail ImpossibleMilk { line } }

  milk = Milk { litres: row.litres, fat, solids }
  Delivery {
    date: row.date,
    farmer: names.printed(row.farmer),
    farmer_key: names.key(row.farmer),
    clr: row.clr,
    milk,
  }
}
