// The center's older Python module, old/milk_rates.py, which old_module.py connects to this port.
// It works in floats, and nothing about it is proved.

pub data Sample { fat: F64, clr: F64 }
pub data FloatChart { fat_edges: List<F64>, snf_edges: List<F64>, rates: List<List<F64?>> }
pub data FloatDelivery { litres: F64, fat: F64, clr: F64 }
pub data FloatPrice { rate: F64, amount: F64 }

pub port OldModule {
  estimate_solids(samples: [Sample]) readonly within forever -> List<F64>
  price(chart: FloatChart, deliveries: [FloatDelivery]) readonly within forever -> List<FloatPrice>
}

// The module gave no answer, or one that can't be used.
pub data BadAnswer {}

BadAnswer is Shown {
  fn text(self) -> LogLine { "the Python module gave no usable answer" }
}
