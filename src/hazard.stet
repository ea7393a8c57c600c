// A hazard is minus the logarithm of the chance that something survives, so hazards add up along a
// lane. A guess is a list of them, which model.stet lays out.

pub fn loss_rate(hazard: F64) -> F64 { -(-hazard).expm1() }

// A multiple of one of a guess's hazards. `at` is its position in the guess.
pub data Term { at: Int, times: F64 }

pub fn hazard_of(terms: [Term], hazards: [F64]) -> F64 {
  terms.sum(term => term.times * hazards[term.at])
}

// A lane's hazard of losing each unit that's in a carton, and of losing the carton.
pub data Hazards { taking: F64 = 0.0, vanishing: F64 = 0.0 }
