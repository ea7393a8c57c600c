// Evidence for the tests of the analysis.
import ./evidence { Evidence }
import ./fit
import ./journey { Stretch }
import ./reading { Reading }
import ./scatter

// Cartons that each went through these legs with `entered` units, and lost `lost` of them.
pub fn cartons(legs: [Int], lost: Int, entered: Int = 100, times: Int = 20) -> List<Stretch> {
  List.filled(times, Stretch { legs, entered, left: entered - lost })
}

// How much worse than the best an explanation may fit, given how these losses scatter.
pub fn widest_allowance(stretches: [Stretch]) -> F64 {
  evidence = Evidence.of(stretches)
  first = Reading.first(evidence)
  (fitted, best) = fit.of(first)
  1.92 * (scatter.by_unknown(first, fitted, best).max() else 1.0)
}
