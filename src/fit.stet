// Searches for the hazards that explain the counts.
//
// No hazard may be negative, so a search adds a barrier, which is minus the logarithm of each. It
// finds the minimum, weakens the barrier, and repeats. The barrier treats all groups alike, so the
// answer doesn't depend on their order.
import ./model { Model }
import ./newton { Matrix }

// How much the barrier weakens each time.
const growth = 16.0

// Returns the most likely hazard of each group.
pub fn best(model: Model) -> List<F64> {
  var hazards = List.filled(model.size, 0.1), weight = 1e-8 / model.thrift

  // At the end, a hazard that only `thrift` holds down is under 1e-5.
  while weight < 1e5 / model.thrift {
    weight *= growth
    newton.minimize(
      edit hazards,
      at => barrier_slope(at, model.slope(at), weight),
      at => barrier_curvature(at, model.curvature(at, weight)),
    )
  }

  hazards
}

// The barrier's gradient, plus `weight` times `slope`.
fn barrier_slope(hazards: [F64], slope: [F64], weight: F64) -> List<F64> {
  List.filled_by(hazards.size, i => weight * slope[i] - 1.0 / hazards[i])
}

// The barrier's second derivatives, plus `curvature`.
fn barrier_curvature(hazards: [F64], take curvature: Matrix) -> Matrix {
  var total = curvature
  for i, hazard in hazards { total.add(i, i, 1.0 / (hazard * hazard)) }
  total
}
