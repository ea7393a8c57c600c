// How well a guess at the legs' losses explains the counts.
//
// Each unit survives each visit to a leg with that leg's own probability. A guess gives each group
// a hazard, which is minus the logarithm of that probability, so hazards add up along a lane. The
// misfit is then convex, and has no false minimum to get stuck in.
import ./evidence { Evidence }
import ./newton { Matrix }

pub fn loss_rate(hazard: F64) -> F64 { -(-hazard).expm1() }

// For a group of several legs, `visits` is the average of theirs.
data Term { group: Int, visits: F64 }

// One lane, whose terms are in order of group.
pub type Row { terms: List<Term>, kept: F64, lost: F64 }

pub fn Row.groups(self) -> List<Int> { @terms.map(term => term.group) }

pub fn Row.hazard(self, hazards: [F64]) -> F64 {
  @terms.sum(term => term.visits * hazards[term.group])
}

// Minus the log likelihood, counted from its least possible value so that the total stays small.
fn Row.misfit(self, hazard: F64) -> F64 {
  (units, rate) = (@kept + @lost, loss_rate(hazard))
  of_kept = if @kept > 0.0 { @kept * (hazard + (@kept / units).ln()) } else { 0.0 }
  of_lost = if @lost > 0.0 { @lost * (@lost / units / rate).ln() } else { 0.0 }
  of_kept + of_lost
}

// `rows` matches the evidence's lanes. `thrift` is a slight cost on all hazard. Among guesses that
// fit equally well, it prefers the one that needs the least loss, such as one shared depot to each
// of its carriers. It also keeps the hazard finite for a leg that lost everything.
pub type Model { pub readonly size: Size, pub readonly rows: List<Row>, pub readonly thrift: F64 }

pub fn Model.new(evidence: Evidence) -> Model {
  group_of = evidence.group_indexes()
  rows = evidence.lanes.map(lane => {
    var visits = Map<Int, Int>()
    for leg in lane.legs {
      visits.increment(group_of.get(leg) else panic("each leg has a group"))
    }

    terms = visits.map((group, count) => {
      Term { group, visits: F64(count) / F64(evidence.groups[group].size) }
    })

    Row {
      terms: terms.sorted_by(term => term.group),
      kept: F64(lane.entered() - lane.lost()),
      lost: F64(lane.lost()),
    }
  })

  // It has to stay clear of the rounding error in the gradient, which grows with the units.
  thrift = max(1e-5, 1e-11 * rows.sum(row => row.kept + row.lost))
  Model { size: evidence.groups.size, rows, thrift }
}

pub fn Model.misfit(self, hazards: [F64]) -> F64 {
  @rows.sum(row => row.misfit(row.hazard(hazards))) + @thrift * hazards.sum()
}

// The gradient of `misfit`.
pub fn Model.slope(self, hazards: [F64]) -> List<F64> {
  var slope = List.filled(@size, @thrift)
  for row in @rows {
    row_slope = row.kept - row.lost / row.hazard(hazards).expm1()
    for term in row.terms { slope[term.group] += term.visits * row_slope }
  }

  slope
}

// The second derivatives of `misfit`, times `weight`.
pub fn Model.curvature(self, hazards: [F64], weight: F64) -> Matrix {
  var curvature = Matrix(@size)
  for row in @rows {
    if row.lost == 0.0 { continue }
    odds = 1.0 / row.hazard(hazards).expm1()
    bend = weight * row.lost * odds * (1.0 + odds)
    for i, a in row.terms {
      for b in row.terms[i..] { curvature.add(a.group, b.group, bend * a.visits * b.visits) }
    }
  }

  curvature
}
