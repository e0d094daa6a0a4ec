// What the older module would have paid, with its faults.
import ./chart { Chart }
import ./deliveries { Delivery }
import ./old_module { BadAnswer, FloatChart, FloatDelivery, OldModule }
import ./pricing { TooLarge }
import ./units { Rupees }

pub data OldPrice { rate: Rupees, amount: Rupees }

// Returns a price for each delivery, in order.
pub fn price_all(prices: Chart, register: [Delivery]) -> List<OldPrice> {
  claim if succeeds { result.size == register.size }

  :ok(answers) = OldModule.price(float_chart(prices), register.map(each => float_delivery(each)))
    else fail BadAnswer {}
  if answers.size != register.size { fail BadAnswer {} }
  answers.map(answer => OldPrice { rate: to_rupees(answer.rate), amount: to_rupees(answer.amount) })
}

fn float_chart(prices: Chart) -> FloatChart {
  FloatChart {
    fat_edges: prices.fat.edges.map(edge => F64(edge)),
    snf_edges: prices.solids.edges.map(edge => F64(edge)),
    rates: prices.rates.map(row => row.map(cell => cell.map(rate => F64(rate)))),
  }
}

fn float_delivery(delivery: Delivery) -> FloatDelivery {
  milk = delivery.milk
  FloatDelivery { litres: F64(milk.litres), fat: F64(milk.fat), clr: F64(delivery.clr) }
}

// The module has already cut its answer to whole paise, so this only undoes the float's error.
fn to_rupees(answer: F64) -> Rupees {
  if answer.is_nan() or answer < 0 { fail BadAnswer {} }
  Rupees.from_float(answer, :half_even) else fail TooLarge {}
}
