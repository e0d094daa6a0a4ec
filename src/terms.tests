const header = "name,kind,per_litre,measure,threshold\n"

fn applies(row: Str, milk: Milk) -> Bool { read("{header}{row}")[0].applies_to(milk) }

test "milk exactly on a threshold gets the incentive, and not the deduction" {
  milk = Milk { litres: 10, fat: 4.5, solids: 8.3 }
  (on, above) =
    each(("fat,4.5", "fat,4.51"), ("snf,8.3", "snf,8.31"), ("litres,10", "litres,10.01"))
  expect applies("A,incentive,1,{on}", milk) and not applies("A,deduction,1,{on}", milk)
  expect applies("A,deduction,1,{above}", milk) and not applies("A,incentive,1,{above}", milk)
}

test "a term with no threshold always applies" (milk: Milk) {
  expect applies("A,incentive,1,,", milk) and applies("A,deduction,1,,", milk)
}

test "a threshold that can't be used is refused" {
  expect read("{header}A,incentive,1,fat,") fails InvalidTerm { line: 2, problem: :half_given }
  expect read("{header}A,incentive,1,,4") fails InvalidTerm { line: 2, problem: :half_given }
  expect read("{header}A,incentive,1,snf,101") fails InvalidTerm { line: 2, problem: :not_percent }
  expect read("{header}A,incentive,1,litres,0") fails InvalidTerm { line: 2, problem: :not_litres }
}

test "a negative incentive can't stand in for a deduction" {
  expect read("{header}A,incentive,-1,fat,4") fails csv.RecordError { line: 2, .. }
}
