// The center's older Python module, old/milk_rates.py, which old_module.py connects to this port.
// It works in floats, and nothing about it is proved.

pub data Sample { fat: F64, clr: F64 }

pub port OldModule {
  estimate_solids(samples: [Sample]) readonly within forever -> List<F64>
}

// The module gave no answer, or one that can't be used.
pub data BadAnswer {}
