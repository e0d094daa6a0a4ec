// What farmers owe the center, such as feed bills and advances.
import csv
import time
import ./names { FarmerName, Name }
import ./records
import ./units { Rupees }

pub type Amount = Rupees where it > 0, "must be above 0"

data Row { date: time.Date, farmer: FarmerName, item: Name, amount: Amount }
Row is csv.Csv

// `line` is its place in the file, and `farmer_key` is the same as on the farmer's deliveries.
pub data Due {
  line: Size,
  date: time.Date,
  farmer: Text,
  farmer_key: Text,
  item: Text,
  amount: Amount,
}

pub spec fn paise_in(dues: [Due]) -> Int {
  claim result >= 0

  dues.sum(due => due.amount.units)
}

pub spec fn dues_of(farmer_key: Text, dues: [Due]) -> [Due] {
  dues.filter(due => due.farmer_key == farmer_key)
}

pub fn read(text: Str) -> List<Due> {
  records.read<Row>(text).map(((line, row)) => Due {
    line,
    date: row.date,
    farmer: names.printed(row.farmer),
    farmer_key: names.key(row.farmer),
    item: names.printed(row.item),
    amount: row.amount,
  })
}

pub fn write(dues: [Due]) -> Text {
  var text = "date,farmer,item,amount\n"
  for due in dues {
    csv.add_exact_row(edit text, ["{due.date}", due.farmer, due.item, "{due.amount}"], ',', :lf)
  }

  text
}
