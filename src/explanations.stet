// The explanations that the counts leave standing.
//
// One stands if its misfit is close to the best one's. That covers both what the routes can't tell
// apart and what may be chance. A group's range runs from the explanation that blames it least to
// the one that blames it most, which makes it a 95% profile likelihood interval.
import ./doubtful
import ./evidence { Evidence }
import ./fit
import ./hazard { loss_rate }
import ./model { Model }
import ./reading { Reading }
import ./scatter

// Half the 95th percentile of chi-squared with one degree of freedom.
const allowed_misfit = 1.92

pub data Estimate { rate: F64, low: F64, high: F64 }

// `least` and `most` are the standing explanations that blame some legs least and most. Each has
// every unknown's total hazard.
pub data Extremes { estimate: Estimate, least: List<F64>, most: List<F64> }

// `extremes` has an item for each of the model's `unknowns`, and `estimates` one for each group.
pub data Explanations {
  unknowns: List<List<Int>>,
  extremes: List<Extremes>,
  estimates: List<Estimate>,
}

// The rates are from the first reading of the records, and the ranges cover the second one too.
pub fn Explanations.of(evidence: Evidence) -> Explanations {
  reading = Reading.first(evidence)
  first = Explanations.as_read(reading)
  second = Explanations.as_read(doubtful.second_reading(reading) else return first)
  Explanations {
    unknowns: first.unknowns,
    extremes: List.filled_by(
      first.extremes.size,
      i => first.extremes[i].widened_to(second.extremes[i]),
    ),
    estimates: List.filled_by(
      first.estimates.size,
      i => first.estimates[i].widened_to(second.estimates[i]),
    ),
  }
}

fn Estimate.widened_to(self, other: Estimate) -> Estimate {
  Estimate { rate: @rate, low: min(@low, other.low), high: max(@high, other.high) }
}

fn Extremes.widened_to(self, other: Extremes) -> Extremes {
  Extremes {
    estimate: @estimate.widened_to(other.estimate),
    least: if other.estimate.low < @estimate.low { other.least } else { @least },
    most: if other.estimate.high > @estimate.high { other.most } else { @most },
  }
}

// The explanations of just one reading.
pub fn Explanations.as_read(reading: Reading) -> Explanations {
  (thrifty, best) = fit.of(reading)
  fitted = thrifty.impartial()
  clumps = scatter.by_unknown(reading, fitted, best)
  smallest = clumps.min() else return Explanations { unknowns: [], extremes: [], estimates: [] }

  (strictest, ceiling) = standard_for(fitted, best, smallest)
  region = Region { fitted, best, clumps, core: fit.middle(strictest, best, ceiling) }
  extremes = List.filled_by(fitted.unknowns.size, unknown => region.extremes_of([unknown]))
  estimates = reading.evidence.groups.map(group => {
    unknowns = fitted.unknowns_in(group)
    if unknowns is [only] { extremes[only].estimate } else { region.extremes_of(unknowns).estimate }
  })

  Explanations { unknowns: fitted.unknowns, extremes, estimates }
}

// If units go in clumps of this size, an explanation stands while its misfit by this model is under
// this ceiling.
fn standard_for(fitted: Model, best: [F64], clump: F64) -> (Model, F64) {
  judge = fitted.with_clumps_of(clump)
  ceiling = judge.misfit(best) + allowed_misfit * clump
  (judge, ceiling)
}

// Where explanations stand, which depends on the size of each unknown's clumps. `core` is the
// middle for the smallest, and so a quick way to the middles for the others.
type Region { fitted: read Model, best: [F64], clumps: [F64], core: List<F64> }

// The unknowns have to be of one group, so that they share their lanes and their clumps.
fn Region.extremes_of(self, unknowns: [Int]) -> Extremes {
  (judge, ceiling) = standard_for(@fitted, @best, @clumps[unknowns[0]])
  positions = judge.positions_of(unknowns)
  search = fit.Search { positions, ceiling, best: fit.total(@best, positions) }

  // Cartons weigh more here than they did for `core`, which may take it near the ceiling, or over.
  var inside = copy @core
  while judge.misfit(inside) > ceiling - allowed_misfit / 100.0 {
    inside = List.filled_by(inside.size, at => (inside[at] + @best[at]) / 2.0)
  }

  start = fit.middle(judge, inside, ceiling)
  least = fit.extreme(judge, start, search, :down)
  most = fit.extreme(judge, start, search, :up)
  estimate = Estimate {
    rate: loss_rate(search.best),
    low: loss_rate(least.limit),
    high: loss_rate(most.limit),
  }

  Extremes { estimate, least: judge.totals(least.hazards), most: judge.totals(most.hazards) }
}
