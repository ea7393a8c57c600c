// A slow, plain version of the estimate, for tests to compare with. It gives every leg a rate of
// its own, knows nothing of lanes or groups, and has to share no code with the analysis.
import random
import ./stretch { Stretch }

pub const leg_count = 6

// Each leg's chance of losing a unit on one visit. A leg's id is its position.
pub type Rates = List<F64>

pub fn loss_over(legs: [Int], rates: [F64]) -> F64 {
  var kept = 1.0
  for leg in legs { kept *= 1.0 - rates[leg] }
  1.0 - kept
}

// Minus the log likelihood of the counts.
pub fn misfit(stretches: [Stretch], rates: [F64]) -> F64 {
  stretches.sum(stretch => {
    (loss, lost) = (loss_over(stretch.legs, rates), F64(stretch.entered - stretch.left))
    -F64(stretch.left) * (1.0 - loss).ln() - if lost > 0.0 { lost * loss.ln() } else { 0.0 }
  })
}

data Trial { legs: List<Int>, entered: F64, lost: F64 }

fn trials_of(stretches: [Stretch]) -> List<Trial> {
  stretches.map(each => Trial {
    legs: each.legs,
    entered: F64(each.entered),
    lost: F64(each.entered - each.left),
  })
}

pub fn best(stretches: [Stretch]) -> Rates { best_fit(trials_of(stretches)) }

// Shares each shortage among the visits by their rates, takes the rates that follow, and repeats
// until they settle. This is expectation maximization.
fn best_fit(trials: [Trial]) -> Rates {
  var rates = List.filled(leg_count, 0.05)
  for _ in 0..100_000 {
    var blamed = List.filled(leg_count, 0.0), exposed = List.filled(leg_count, 1e-300)
    for trial in trials {
      loss = max(loss_over(trial.legs, rates), 1e-300)
      for leg in trial.legs {
        blamed[leg] += trial.lost * rates[leg] / loss
        exposed[leg] += trial.entered
      }
    }

    // A rate that has sunk to almost nothing may yet grow back, so growth is measured as a ratio.
    next = List.filled_by(leg_count, leg => blamed[leg] / exposed[leg])
    is_settled = every leg, rate in rates { rate - 1e-8 <= next[leg] <= rate * (1.0 + 1e-7) }
    rates = next
    if is_settled { break }
  }

  rates
}

// Of the explanations whose misfit is within `extra_misfit` of the best, these lose least and most
// over `legs`.
pub fn least(stretches: [Stretch], legs: [Int], extra_misfit: F64) -> Rates {
  farthest(stretches, legs, extra_misfit, 0.0)
}

pub fn most(stretches: [Stretch], legs: [Int], extra_misfit: F64) -> Rates {
  farthest(stretches, legs, extra_misfit, 1.0)
}

// Pretends that some more units went along `legs` and lost this share, and bisects for the most of
// them that leave the real counts explained.
fn farthest(stretches: [Stretch], legs: [Int], extra_misfit: F64, share: F64) -> Rates {
  var inside = best(stretches), few = 0.01, many = 1e6
  var outside = copy inside
  ceiling = misfit(stretches, inside) + extra_misfit
  for _ in 0..12 {
    units = (few * many).sqrt()
    rates = best_fit(trials_of(stretches) + [Trial { legs, entered: units, lost: share * units }])
    if misfit(stretches, rates) <= ceiling {
      (inside, few) = (rates, units)
    } else {
      (outside, many) = (rates, units)
    }
  }

  if many == 1e6 { return inside }  // Even the most of them fit.

  // One more unit can tip all the blame from one leg to another, so the edge may be in between.
  for _ in 0..12 {
    rates = List.filled_by(leg_count, leg => (inside[leg] + outside[leg]) / 2.0)
    if misfit(stretches, rates) <= ceiling { inside = rates } else { outside = rates }
  }

  inside
}

// ## Made-up agencies

pub data Agency { routes: List<List<Int>>, rates: Rates }

// Routes are strung together from a few runs of legs, so many legs always appear together. A run
// may return to one of its legs or to all of them, and may do so on one route and not on another.
pub fn agency(edit rng: random.Rng) -> Agency {
  var runs: List<List<Int>> = [[0]]
  for leg in 1..leg_count {
    if rng.chance(0.5) { runs.push([leg]) } else { runs[runs.size - 1].push(leg) }
  }

  routes = List.filled_by(rng.between(1, 5), _ => {
    var route = List<Int>()
    for run in rng.sample(runs, rng.between(1, min(3, runs.size))) {
      route.extend(run)
      if run.size > 1 and rng.chance(0.2) { route.extend(run) }
      again = route[rng.below(route.size)]
      if rng.chance(0.4) and again != route.last() { route.push(again) }
    }

    route
  })

  Agency { routes, rates: List.filled_by(leg_count, _ => [0.0, 0.0, 0.03, 0.1][rng.below(4)]) }
}

// One stretch for each route, which lost just what the rates predict.
pub fn Agency.expected(self, units: Int) -> List<Stretch> {
  @routes.map(legs => {
    lost = (F64(units) * loss_over(legs, @rates)).round().to_int() else panic("it's finite")
    Stretch { legs, entered: units, left: units - lost }
  })
}

// One stretch for each route, on which each unit took its chances.
pub fn Agency.sampled(self, edit rng: random.Rng, units: Int) -> List<Stretch> {
  @routes.map(legs => {
    var left = 0
    for _ in 0..units {
      if legs.all(leg => not rng.chance(@rates[leg])) { left += 1 }
    }

    Stretch { legs, entered: units, left }
  })
}

// The same counts with each unit in its own carton, so that no loss looks like a clump.
pub fn one_by_one(stretches: [Stretch]) -> List<Stretch> {
  stretches.flat_map(stretch => List.filled_by(stretch.entered, unit => Stretch {
    legs: stretch.legs,
    entered: 1,
    left: if unit < stretch.left { 1 } else { 0 },
  }))
}
