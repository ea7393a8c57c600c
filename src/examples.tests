// Evidence for the tests of the analysis.
import ./journey { Stretch }

// Cartons that each went through these legs with `entered` units, and lost `lost` of them.
pub fn cartons(legs: [Int], lost: Int, entered: Int = 100, times: Int = 20) -> List<Stretch> {
  List.filled(times, Stretch { legs, entered, left: entered - lost })
}
