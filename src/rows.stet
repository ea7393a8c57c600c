// What one lane says about the hazards: how many of its units or its cartons were kept and lost.
import ./evidence { Lane }
import ./model { loss_rate }
import ./newton { Matrix }

// `at` is a position in a guess.
pub data Term { at: Int, times: F64 }

// The units or the cartons of one lane. Its terms are in order of position.
pub type Row { terms: List<Term>, pub readonly kept: F64, pub readonly lost: F64 }

pub fn Row.positions(self) -> List<Int> { @terms.map(term => term.at) }

pub fn Row.hazard(self, hazards: [F64]) -> F64 { @terms.sum(term => term.times * hazards[term.at]) }

// Minus the log likelihood, counted from its least possible value so that the total stays small.
pub fn Row.misfit(self, hazards: [F64]) -> F64 {
  hazard = @hazard(hazards)
  (units, rate) = (@kept + @lost, loss_rate(hazard))
  of_kept = if @kept > 0.0 { @kept * (hazard + (@kept / units).ln()) } else { 0.0 }
  of_lost = if @lost > 0.0 { @lost * (@lost / units / rate).ln() } else { 0.0 }
  of_kept + of_lost
}

pub fn Row.add_slope(self, edit slope: List<F64>, hazards: [F64], weight: F64) {
  own = weight * (@kept - @lost / @hazard(hazards).expm1())
  for term in @terms { slope[term.at] += term.times * own }
}

pub fn Row.add_curvature(self, edit curvature: Matrix, hazards: [F64], weight: F64) {
  if @lost == 0.0 { return }
  odds = 1.0 / @hazard(hazards).expm1()
  bend = weight * @lost * odds * (1.0 + odds)
  for i, a in @terms {
    for b in @terms[i..] { curvature.add(a.at, b.at, bend * a.times * b.times) }
  }
}

pub fn of_units(lane: Lane, terms: [Term]) -> Row {
  Row { terms, kept: F64(lane.entered() - lane.lost()), lost: F64(lane.lost()) }
}

// A lane's hazard of losing each unit that's in a carton, and of losing the carton.
pub data Hazards { taking: F64 = 0.0, vanishing: F64 = 0.0 }

// Returns a row for the lane's units, and one for its cartons, whose hazards are `offset` further
// on in a guess.
//
// A carton that vanished is one lost carton, and says nothing about who takes units, unless it's so
// small that they may have emptied it. The exact misfit for that isn't convex. These rows are, and
// have the same slope at `near`.
pub fn of_both(lane: Lane, terms: [Term], offset: Int, near: Hazards) -> (Row, Row) {
  var units = Row { terms, kept: 0.0, lost: 0.0 }, cartons = Row { terms: [], kept: 0.0, lost: 0.0 }
  var share = 0.0
  for sample in lane.samples {
    emptying = Emptying(sample.entered, near)
    share += emptying.share / F64(lane.samples.size)
    if sample.has_vanished() {
      cartons.lost += 1.0
      units.lost += emptying.more_units
    } else if sample.is_gutted {
      cartons.lost += sample.share_lost()
      cartons.kept += 1.0 - sample.share_lost()
    } else {
      cartons.kept += 1.0
      units.kept += F64(sample.entered - sample.lost) - emptying.share
      units.lost += F64(sample.lost)
    }
  }

  if share > 0.0 {
    cartons.terms = terms.map(term => Term { ..term, times: share * term.times })
  }

  cartons.terms += terms.map(term => Term { ..term, at: offset + term.at })
  (units, cartons)
}

// A carton's hazard of being emptied unit by unit is this `share` of one unit's. If it's found
// empty, it stands for `more_units` that were taken, besides what it counts for as a carton.
data Emptying { share: F64 = 0.0, more_units: F64 = 0.0 }

fn Emptying.new(size: Int, near: Hazards) -> Emptying {
  if size == 1 { return Emptying { share: 1.0 } }

  // Past this, a rate would round to 1.
  taking = min(near.taking, 20.0)
  chance = loss_rate(taking).pow(F64(size))
  if chance < 1e-9 { return Emptying {} }

  hazard = -(1.0 - chance).ln()
  share = hazard / taking
  was_emptied = chance / (chance + near.vanishing.expm1())
  Emptying {
    share,
    more_units: was_emptied * (F64(size) - share * taking.expm1() / hazard.expm1()),
  }
}
