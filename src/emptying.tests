test "an empty carton's rows have the exact misfit's slope at the earlier fit" {
  (size, taking, vanishing) = (each(1, 2, 5), each(0.1, 0.7, 3.0), each(0.001, 0.3))
  emptying = Emptying(size, Hazards { taking, vanishing })
  for (t, v) in [(taking + 1e-7, vanishing), (taking, vanishing + 1e-7)] {
    exact = exact_misfit(size, t, v) - exact_misfit(size, taking, vanishing)
    by_rows = emptying.misfit(t, v) - emptying.misfit(taking, vanishing)
    expect (by_rows / exact).is_near(1.0, 0.001)
  }
}

fn exact_misfit(size: Int, taking: F64, vanishing: F64) -> F64 {
  all_taken = (1.0 - (-taking).exp()).pow(F64(size))
  -(1.0 - (-vanishing).exp() * (1.0 - all_taken)).ln()
}

// One lost carton in the row of cartons, and `more_units` lost in the row of units.
fn Emptying.misfit(self, taking: F64, vanishing: F64) -> F64 {
  -loss_rate(vanishing + @share * taking).ln() - @more_units * loss_rate(taking).ln()
}
