// The explanations that the counts leave standing.
//
// One stands if its misfit is close to the best one's. That covers both what the routes can't tell
// apart and what may be chance. A group's range runs from the explanation that blames it least to
// the one that blames it most, which makes it a 95% profile likelihood interval.
import ./evidence { Evidence }
import ./fit
import ./model { Model }
import ./scatter

// Half the 95th percentile of chi-squared with one degree of freedom.
const allowed_misfit = 1.92

// Each explanation is a hazard for every group. `least` and `most` have one for each group.
pub data Explanations { best: List<F64>, least: List<List<F64>>, most: List<List<F64>> }

pub fn Explanations.of(evidence: Evidence) -> Explanations {
  fitted = Model(evidence)
  best = fit.best(fitted)
  factors = scatter.by_group(evidence, fitted, best)
  var found = Explanations { best, least: [], most: [] }
  smallest_factor = factors.min() else return found

  // The middle of the narrowest region is well inside all the others, and so a quick way to theirs.
  best_misfit = fitted.misfit(best)
  core = fit.middle(fitted, best, best_misfit + allowed_misfit * smallest_factor)
  for group, factor in factors {
    search = fit.Search { group, ceiling: best_misfit + allowed_misfit * factor, best: best[group] }
    start = fit.middle(fitted, core, search.ceiling)
    found.least.push(fit.extreme(fitted, start, search, :down))
    found.most.push(fit.extreme(fitted, start, search, :up))
  }

  found
}

pub data Estimate { rate: F64, low: F64, high: F64 }

pub fn Explanations.estimate(self, group: Int) -> Estimate {
  Estimate {
    rate: model.loss_rate(@best[group]),
    low: model.loss_rate(@least[group][group]),
    high: model.loss_rate(@most[group][group]),
  }
}
