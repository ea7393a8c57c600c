// Searches for the hazards that explain the counts.
//
// No hazard may be negative, so a search adds a barrier, which is minus the logarithm of each. It
// finds the minimum, weakens the barrier, and repeats. The barrier treats all hazards alike, so
// the answer doesn't depend on their order.
import ./hazard { loss_rate }
import ./model { Model }
import ./newton { Matrix }
import ./reading { Reading }

// How much the barrier weakens each time.
const growth = 16.0

// Returns the model of the reading, and its most likely hazards. What an empty carton counts for
// depends on those, so the two are worked out in turn. Only the smallest cartons need many turns.
pub fn of(reading: Reading) -> (Model, List<F64>) {
  var fitted = Model(reading), hazards = best(fitted)
  if not fitted.counts_cartons() { return (fitted, hazards) }
  for _ in 0..max_turns {
    fitted = Model(reading, fitted.by_lane(hazards))
    earlier = replace(edit hazards, best(fitted))
    if every at, hazard in hazards { loss_rate(hazard).is_near(loss_rate(earlier[at]), 1e-5) } {
      break
    }
  }

  (fitted, hazards)
}

const max_turns = 30

// Returns the most likely hazards.
fn best(model: Model) -> List<F64> {
  var hazards = List.filled(model.size(), 0.1), weight = 1e-8 / model.thrift

  // At the end, a hazard that only `thrift` holds down is under 1e-5.
  while weight < 1e5 / model.thrift {
    weight *= growth
    newton.minimize(
      edit hazards,
      at => barrier_slope(at, model.slope(at), weight),
      at => barrier_curvature(at, model.curvature(at, weight)),
    )
  }

  hazards
}

// Returns hazards in the middle of those whose misfit is under `ceiling`, as `inside`'s has to be.
pub fn middle(model: Model, inside: [F64], ceiling: F64) -> List<F64> {
  var hazards = copy inside
  settle(model, edit hazards, ceiling, List.filled(model.size(), 0.0))
  hazards
}

pub table Direction | sign: F64 {
  down              | -1.0
  up                | 1.0
}

// A search moves the total of the hazards at these positions, whose most likely value is `best`.
pub data Search { positions: List<Int>, ceiling: F64, best: F64 }

pub fn total(hazards: [F64], positions: [Int]) -> F64 { positions.sum(at => hazards[at]) }

// A search stops a little short. So `hazards` are under the ceiling, and `limit` is their total
// moved on by the most that may be left.
pub data Extreme { hazards: List<F64>, limit: F64 }

// Takes the total as far as it can go with the misfit under the ceiling. `start` has to be the
// `middle` for that ceiling.
pub fn extreme(model: Model, start: [F64], search: Search, direction: Direction) -> Extreme {
  var hazards = copy start, pull = List.filled(model.size(), 0.0)
  var force = 1.0 / total(start, search.positions)
  loop {
    force *= growth
    for at in search.positions { pull[at] = direction.sign * force }
    settle(model, edit hazards, search.ceiling, pull)

    reached = total(hazards, search.positions)
    gap = (F64(model.size()) + ceiling_weight) / force
    limit = max(0.0, reached + direction.sign * gap)
    distance = (loss_rate(reached) - loss_rate(search.best)).abs()
    if (loss_rate(limit) - loss_rate(reached)).abs() <= max(2e-5, 0.02 * distance) {
      return Extreme { hazards, limit }
    }
  }
}

// The ceiling has a barrier too. It's stronger than the others, since a search that gets too near
// such a curved edge can only creep along it.
const ceiling_weight = 20.0

// Moves the hazards to where the barriers balance `pull`.
fn settle(model: Model, edit hazards: List<F64>, ceiling: F64, pull: [F64]) {
  newton.minimize(
    edit hazards,
    at => {
      room = ceiling - model.misfit(at)
      if room <= 0.0 { return none }
      var slope = barrier_slope(at, model.slope(at), ceiling_weight / room)
      newton.add_scaled(edit slope, pull, -1.0)
      slope
    },
    at => {
      room = ceiling - model.misfit(at)
      var curvature = model.curvature(at, ceiling_weight / room)
      curvature.set_outer(model.slope(at), ceiling_weight / (room * room))
      barrier_curvature(at, curvature)
    },
  )
}

// The barrier's gradient, plus `weight` times `slope`.
fn barrier_slope(hazards: [F64], slope: [F64], weight: F64) -> List<F64> {
  List.filled_by(hazards.size, i => weight * slope[i] - 1.0 / hazards[i])
}

// The barrier's second derivatives, plus `curvature`.
fn barrier_curvature(hazards: [F64], take curvature: Matrix) -> Matrix {
  var sum = curvature
  for i, hazard in hazards { sum.add(i, i, 1.0 / (hazard * hazard)) }
  sum
}
