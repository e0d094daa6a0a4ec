import ./chart_file
import ./deliveries

// At SNF 8.2, the repair fills the gap at fat 4.5 and raises fat 5.0, but can't fill fat 3.5.
fn cost_of(milk: [Str], term_rows: Str = "") -> RepairCost {
  rows = milk.map(litres_and_fat => "2027-01-01,A,{litres_and_fat},28\n").join("")
  of(
    chart_file.read(",8.0\n3.5,\n4.0,33.33\n4.5,\n5.0,33.32\n5.5,33.33\n"),
    terms.read("name,kind,per_litre,measure,threshold\n{term_rows}"),
    deliveries.read("date,farmer,litres,fat,clr\n{rows}").map(delivery => delivery.milk),
  )
}

test "milk isn't counted if it has no rate, or the repair left its cell alone" {
  expect cost_of(["1,3", "1,3.5", "1,4.49", "1,5.5"]) == RepairCost { deliveries: 0, amount: 0 }
}

test "filling a gap costs all that its milk now earns, with the terms" {
  expect cost_of(["10,4.5"], "A,incentive,1,,\nB,deduction,0.30,,")
    == RepairCost { deliveries: 1, amount: 340.30 }
}

test "each payment is rounded before one is taken from the other" {
  // Rs 13.332 and 13.328 round to the same paisa, but 6.666 and 6.664 don't.
  expect cost_of(["0.4,5"]) == RepairCost { deliveries: 1, amount: 0 }
  expect cost_of(["0.2,5", "0.2,5"]) == RepairCost { deliveries: 2, amount: 0.02 }
}

test "a cost that's too large to hold is refused" {
  expect cost_of(["2000000000000000,4.5", "2000000000000000,4.5"]) fails TooLarge {}
}
