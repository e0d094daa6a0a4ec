import ./chart_file

const header = "name,kind,per_litre,measure,threshold\n"

fn price_with(rows: Str, milk: Milk) -> Price {
  price(chart_file.read(",8.0,8.5\n4.0,,33.33\n4.5,32,35\n"), terms.read("{header}{rows}"), milk)
}

test "the terms that apply are added up" {
  rows = "A,incentive,1,fat,4.5\nB,incentive,0.25,,\nC,deduction,2,snf,8.5\nD,deduction,0.5,,\n"
  expect price_with(rows, Milk { litres: 10, fat: 4.5, solids: 8.5 })
    == Price { chart_rate: 35, incentives: 1.25, deductions: 0.50, rate: 35.75, amount: 357.50 }
  expect price_with(rows, Milk { litres: 10, fat: 4.5, solids: 8.4999 }).amount == 307.50
}

test "an amount is rounded to the nearest paisa, and a half goes to the farmer" {
  expect price_with("", Milk { litres: 0.5, fat: 4, solids: 8.5 }).amount == 16.67
  expect price_with("", Milk { litres: 0.1, fat: 4, solids: 8.5 }).amount == 3.33
}

test "deductions stop at what the milk earns" {
  expect price_with("A,deduction,99,,\nB,incentive,1,,", Milk { litres: 2, fat: 5, solids: 9 })
    == Price { chart_rate: 35, incentives: 1, deductions: 36, rate: 0, amount: 0 }
}

test "milk with no rate gets no incentive and no deduction" {
  milk = Milk { litres: 2, fat: each(3.9, 4.0), solids: 8 }
  expect price_with("A,deduction,1,,\nB,incentive,5,,", milk)
    == Price { chart_rate: none, incentives: 0, deductions: 0, rate: 0, amount: 0 }
}

test "an amount that's too large to hold is refused" {
  huge = "A,incentive,90000000000000000,,\n"
  expect price_with(each(huge, huge + huge.replace("A", "B")), Milk {
    litres: 2,
    fat: 5,
    solids: 9,
  }) fails TooLarge {}
}
