const header = "name,kind,per_litre,measure,threshold\n"

fn applies(row: Str, milk: Milk) -> Bool { read("{header}{row}")[0].applies_to(milk) }

test "milk exactly on a threshold gets the incentive, and not the deduction" {
  milk = Milk { litres: 10, fat: 4.5, solids: 8.3 }
  (on, above) =
    each(("fat,4.5", "fat,4.51"), ("snf,8.3", "snf,8.31"), ("litres,10", "litres,10.01"))
  expect applies("A,incentive,1,{on}", milk) and not applies("A,deduction,1,{on}", milk)
  expect applies("A,deduction,1,{above}", milk) and not applies("A,incentive,1,{above}", milk)
}

test "milk that's short of a threshold by the least amount hasn't reached it" {
  milk = Milk { litres: 9.99, fat: 4.4999, solids: 8.2999 }
  threshold = each("fat,4.5", "snf,8.3", "litres,10")
  expect applies("A,deduction,1,{threshold}", milk)
    and not applies("A,incentive,1,{threshold}", milk)
}

test "a threshold may be at either end of its range" {
  rows = "A,incentive,0,fat,0\nB,deduction,1.5,snf,100\nC,incentive,2,litres,0.01\nD,incentive,3,litres,101"
  expect read("{header}{rows}") == [
    Term { name: "A", kind: :incentive, per_litre: 0, threshold: :fat(0) },
    Term { name: "B", kind: :deduction, per_litre: 1.5, threshold: :solids(100) },
    Term { name: "C", kind: :incentive, per_litre: 2, threshold: :litres(0.01) },
    Term { name: "D", kind: :incentive, per_litre: 3, threshold: :litres(101) },
  ]
}

test "a term with no threshold always applies" (milk: Milk) {
  expect applies("A,incentive,1,,", milk) and applies("A,deduction,1,,", milk)
}

test "a threshold that can't be used is refused" {
  expect read("{header}A,incentive,1,fat,") fails InvalidTerm { line: 2, problem: :half_given }
  expect read("{header}A,incentive,1,,4") fails InvalidTerm { line: 2, problem: :half_given }
  expect read("{header}A,incentive,1,snf,101") fails InvalidTerm { line: 2, problem: :not_percent }
  expect read("{header}A,incentive,1,litres,0") fails InvalidTerm { line: 2, problem: :not_litres }
}

test "a negative incentive can't stand in for a deduction" {
  expect read("{header}A,incentive,-1,fat,4") fails csv.RecordError { line: 2, .. }
}

test "a name is only used once, however it's typed and whatever the rest of the row says" {
  name = each("Full can", " FULL  CAN ", "Full\u{a0}can", "\u{202a}Fu\u{200d}ll can\u{200b}")
  rest = each("incentive,1,litres,10", "incentive,2,litres,20", "deduction,0,,")
  text = "{header}Full can,incentive,1,litres,10\n,,,,\nB,deduction,1,,\n{name},{rest}"
  expect read(text) fails InvalidTerm { line: 5, problem: :repeated_name }
}

test "terms that differ only in their names are all kept" {
  distinct: [Str] = ["Fat 4.5", "Fat 45", "Fat > 4", "Fat < 4", "दर्या", "दर्\u{200d}या"]
  rows = distinct.map(name => "{name},deduction,0.30,,\n").join("")
  expect read("{header}{rows}").size == distinct.size
}

test "a name with nothing to see is refused" {
  name = each("", " ", "\u{a0}", "\u{200b}", "\u{200d} \u{feff}")
  expect read("{header}A,incentive,1,,\n{name},deduction,0,,") fails csv.RecordError { line: 3, .. }
}
