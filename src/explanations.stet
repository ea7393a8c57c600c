// The explanations that the counts leave standing.
//
// One stands if its misfit is close to the best one's. That covers both what the routes can't tell
// apart and what may be chance. A group's range runs from the explanation that blames it least to
// the one that blames it most, which makes it a 95% profile likelihood interval.
import ./evidence { Evidence }
import ./fit
import ./model { Model }
import ./scatter

// Half the 95th percentile of chi-squared with one degree of freedom.
const allowed_misfit = 1.92

pub data Estimate { rate: F64, low: F64, high: F64 }

// `least` and `most` are the standing explanations that blame some legs least and most. Each is a
// hazard for every unknown.
pub data Extremes { estimate: Estimate, least: List<F64>, most: List<F64> }

// `extremes` has an item for each of the model's `unknowns`, and `estimates` one for each group.
pub data Explanations {
  unknowns: List<List<Int>>,
  extremes: List<Extremes>,
  estimates: List<Estimate>,
}

pub fn Explanations.of(evidence: Evidence) -> Explanations {
  thrifty = Model(evidence)
  best = fit.best(thrifty)
  fitted = thrifty.impartial()
  best_misfit = fitted.misfit(best)
  ceilings =
    scatter.by_unknown(evidence, fitted, best).map(factor => best_misfit + allowed_misfit * factor)
  lowest = ceilings.min() else return Explanations { unknowns: [], extremes: [], estimates: [] }

  region = Region { fitted, best, ceilings, core: fit.middle(fitted, best, lowest) }
  extremes = List.filled_by(fitted.size(), unknown => region.extremes_of([unknown]))
  estimates = evidence.groups.map(group => {
    unknowns = fitted.unknowns_in(group)
    if unknowns is [only] { extremes[only].estimate } else { region.extremes_of(unknowns).estimate }
  })

  Explanations { unknowns: fitted.unknowns, extremes, estimates }
}

// Where explanations stand, which is under each unknown's own ceiling. `core` is the middle for the
// lowest ceiling. It's well inside all the others, and so a quick way to their middles.
type Region { fitted: read Model, best: [F64], ceilings: [F64], core: List<F64> }

// The unknowns have to be of one group, so that they share their lanes and their ceiling.
fn Region.extremes_of(self, unknowns: [Int]) -> Extremes {
  search = fit.Search {
    unknowns,
    ceiling: @ceilings[unknowns[0]],
    best: fit.total(@best, unknowns),
  }

  start = fit.middle(@fitted, @core, search.ceiling)
  least = fit.extreme(@fitted, start, search, :down)
  most = fit.extreme(@fitted, start, search, :up)
  estimate = Estimate {
    rate: model.loss_rate(search.best),
    low: model.loss_rate(least.limit),
    high: model.loss_rate(most.limit),
  }

  Extremes { estimate, least: least.hazards, most: most.hazards }
}
