// Legs, shipments and evidence for the tests to share.
import ./evidence { Evidence }
import ./fit
import ./journey { Journey, Stop, Units }
import ./stretch { Stretch, stretches_on }
import ./reading { Reading }
import ./scatter

// The ids of the legs that tests name. North and Harbor are depots, and the others are carriers.
pub const north = 1
pub const swift = 2
pub const harbor = 3
pub const rapid = 4

// Shipments that these legs scanned without counting.
pub fn trips(legs: [Int], arrived: Int, times: Int, sent: Int = 100) -> List<Journey> {
  stops = legs.map(leg => Stop { leg })
  List.filled(times, Journey { sent: Units(sent), stops, arrived: Units(arrived) })
}

// The stretches of such shipments, which each had `entered` units and lost `lost` of them.
pub fn cartons(legs: [Int], lost: Int, entered: Int = 100, times: Int = 20) -> List<Stretch> {
  List.filled(times, stretches_on(trips(legs, entered - lost, 1, sent: entered)[0])[0])
}

// How much worse than the best an explanation may fit, given how these losses scatter.
pub fn most_extra_misfit(stretches: [Stretch]) -> F64 {
  evidence = Evidence.of(stretches)
  first = Reading.first(evidence)
  (fitted, best) = fit.of(first)
  1.92 * (scatter.by_unknown(first, fitted, best).max() else 1.0)
}
