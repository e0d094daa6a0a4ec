// The exact numbers that readings and money are kept in.

pub type Rupees = Decimal(2)

// The price of a litre.
pub type Rate = Rupees where it >= 0, "can't be negative"

// Four places hold the estimate of solids exactly, so nothing is rounded before a band is chosen.
pub type Reading = Decimal(4)
pub type Percent = Reading where 0 <= it <= 100

// A number in the center's register, which has at most two decimal places.
pub type Entry = Decimal(2)
pub type Litres = Entry where it > 0, "must be above 0"

pub type PercentEntry = Entry where 0 <= it <= 100, "must be a percentage from 0 to 100"

// A reading counts ten-thousandths, and an entry counts hundredths.
pub spec fn is_same_number(reading: Reading, entry: Entry) -> Bool {
  reading.units * 100 == entry.units * 10_000
}

pub fn to_percent(entry: PercentEntry) -> Percent {
  claim is_same_number(result, entry)

  Reading.units(entry.units * 100)
}

// What a delivery is paid by.
pub data Milk { litres: Litres, fat: Percent, solids: Percent }

// Shows a reading with no more places than it needs, but at least one, as in 4.0 or 8.275.
pub fn show_reading(reading: Reading) -> Text {
  digits = reading.text().without_trailing_zeros()
  if digits.contains(".") { digits } else { "{digits}.0" }
}

expect show_reading(4) == "4.0"
expect show_reading(10) == "10.0"
expect show_reading(8.275) == "8.275"
