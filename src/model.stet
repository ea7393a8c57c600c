// How well a guess at the legs' losses explains the counts.
//
// Each unit survives each visit to a leg with that leg's own probability. Its hazard is minus the
// logarithm of that, so hazards add up along a lane. The misfit is then convex, and has no false
// minimum to get stuck in.
//
// A guess gives a hazard to each unknown, which is one leg, or several that every lane visits
// equally often. Only their total matters to any count. A group isn't always one unknown: if a lane
// returns to one of its legs, it matters which of them has the loss.
import ./evidence { Evidence, Lane }
import ./newton { Matrix }

pub fn loss_rate(hazard: F64) -> F64 { -(-hazard).expm1() }

data Term { unknown: Int, visits: F64 }

// One lane, whose terms are in order of unknown.
pub type Row { terms: List<Term>, kept: F64, lost: F64 }

pub fn Row.unknowns(self) -> List<Int> { @terms.map(term => term.unknown) }

pub fn Row.hazard(self, hazards: [F64]) -> F64 {
  @terms.sum(term => term.visits * hazards[term.unknown])
}

// Minus the log likelihood, counted from its least possible value so that the total stays small.
fn Row.misfit(self, hazard: F64) -> F64 {
  (units, rate) = (@kept + @lost, loss_rate(hazard))
  of_kept = if @kept > 0.0 { @kept * (hazard + (@kept / units).ln()) } else { 0.0 }
  of_lost = if @lost > 0.0 { @lost * (@lost / units / rate).ln() } else { 0.0 }
  of_kept + of_lost
}

// `unknowns` has the legs of each, and `rows` matches the evidence's lanes.
//
// `thrift` is a slight cost on all hazard. Among guesses that fit equally well, it prefers the one
// that needs the least loss, such as one shared depot to each of its carriers. It also keeps the
// hazard finite for a leg that lost everything.
pub type Model {
  pub readonly unknowns: List<List<Int>>,
  pub readonly rows: List<Row>,
  pub readonly thrift: F64,
}

const least_thrift = 1e-5

pub fn Model.new(evidence: Evidence) -> Model {
  unknowns = evidence.groups.flat_map(group => split_by_visits(group, evidence.lanes))
  rows = evidence.lanes.map(lane => {
    var terms = List<Term>()
    for unknown, legs in unknowns {
      visits = visits_to(legs[0], lane)
      if visits > 0 { terms.push(Term { unknown, visits: F64(visits) }) }
    }

    Row { terms, kept: F64(lane.entered() - lane.lost()), lost: F64(lane.lost()) }
  })

  // It has to stay clear of the rounding error in the gradient, which grows with the units.
  thrift = max(least_thrift, 1e-11 * rows.sum(row => row.kept + row.lost))
  Model { unknowns, rows, thrift }
}

// With enough units, `thrift` would rule out explanations that fit just as well as the best. So a
// search for all that fit keeps only enough of it to hold the hazards finite.
pub fn Model.impartial(take self) -> Model { Model { ..self, thrift: least_thrift } }

fn split_by_visits(group: [Int], lanes: [Lane]) -> List<List<Int>> {
  group.group_by(leg => lanes.map(lane => visits_to(leg, lane))).values()
}

fn visits_to(leg: Int, lane: Lane) -> Int { lane.legs.count(each => each == leg) }

pub fn Model.size(self) -> Size { @unknowns.size }

// The positions of the unknowns that make up a group.
pub fn Model.unknowns_in(self, group: [Int]) -> List<Int> {
  List.filled_by(@size(), unknown => unknown).filter(unknown => group.has(@unknowns[unknown][0]))
}

pub fn Model.misfit(self, hazards: [F64]) -> F64 {
  @rows.sum(row => row.misfit(row.hazard(hazards))) + @thrift * hazards.sum()
}

// The gradient of `misfit`.
pub fn Model.slope(self, hazards: [F64]) -> List<F64> {
  var slope = List.filled(@size(), @thrift)
  for row in @rows {
    row_slope = row.kept - row.lost / row.hazard(hazards).expm1()
    for term in row.terms { slope[term.unknown] += term.visits * row_slope }
  }

  slope
}

// The second derivatives of `misfit`, times `weight`.
pub fn Model.curvature(self, hazards: [F64], weight: F64) -> Matrix {
  var curvature = Matrix(@size())
  for row in @rows {
    if row.lost == 0.0 { continue }
    odds = 1.0 / row.hazard(hazards).expm1()
    bend = weight * row.lost * odds * (1.0 + odds)
    for i, a in row.terms {
      for b in row.terms[i..] {
        curvature.add(a.unknown, b.unknown, bend * a.visits * b.visits)
      }
    }
  }

  curvature
}
