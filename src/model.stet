// How well a guess at the legs' losses explains the counts.
//
// A leg can lose things in two ways. It can take units, each of which survives a visit with that
// leg's own probability, and it can lose a whole carton, with another probability. Each has a
// hazard, and a leg's rate is from the two added up. The misfit is convex in the hazards, so it has
// no false minimum to get stuck in.
//
// An unknown is one leg, or several that every counted run visits equally often. Only their total
// matters to any count. A group isn't always one unknown: if a lane returns to one of its legs, it
// matters which of them has the loss.
//
// A guess has each unknown's hazard of taking a unit. If any carton is read as vanished or as
// gutted, those are followed by each one's hazard of losing a carton.
import ./batch { Batch }
import ./hazard { Hazards, Term, hazard_of, loss_rate }
import ./newton { Matrix }
import ./reading { Reading }
import ./row { Row, condensed }

// `unknowns` has the legs of each. `lanes` matches the evidence's, and has each one's terms for
// taking a unit. There are no rows of cartons unless one is read as vanished or as gutted.
//
// `thrift` is a slight cost on all hazard. Among guesses that fit equally well, it prefers the one
// that needs the least loss, such as one shared depot to each of its carriers. It also keeps the
// hazard finite for a leg that lost everything.
pub type Model {
  pub readonly unknowns: List<List<Int>>,
  pub readonly lanes: List<List<Term>>,
  unit_rows: List<Row>,
  carton_rows: List<Row>,
  carton_weight: F64 = 1.0,
  pub readonly thrift: F64,
}

const least_thrift = 1e-5

// `earlier` has each lane's hazards from an earlier fit, if there's been one.
pub fn Model.new(reading: Reading, earlier: [Hazards] = []) -> Model {
  evidence = reading.evidence
  unknowns = evidence.groups.flat_map(group => split_by_visits(group, evidence.counted_runs))

  // An unknown's first leg stands for them all.
  var terms_of = Map<Int, List<Term>>()
  for at, legs in unknowns { terms_of[legs[0]] = [Term { at, times: 1.0 }] }

  counts_cartons = reading.has_lost_cartons()
  var lanes = List<List<Term>>(), unit_rows = List<Row>(), carton_rows = List<Row>()
  for i, lane in evidence.lanes {
    visits: List<List<Term>> = lane.legs.map(leg => terms_of.get(leg) else [])
    lanes.push(visits.flat_map(terms => terms))
    for _, cartons in reading.cartons[i].group_by(carton => carton.sample.recounted_visits()) {
      batch = Batch { visits, cartons }
      if counts_cartons {
        emptyings = batch.emptyings(earlier.get(i) else Hazards {})
        vanishings = reading.vanishings_on(lane.path_of(cartons[0].sample))
        carton_rows.push(batch.row_of_cartons(emptyings, vanishings, unknowns.size))
        unit_rows.push(batch.row_of_units(emptyings))
        if batch.row_of_units_until_gone(emptyings) is some(more) { unit_rows.push(more) }
      } else {
        unit_rows.push(batch.only_row())
      }
    }
  }

  // It has to stay clear of the rounding error in the gradient, which grows with the units.
  thrift = max(least_thrift, 1e-11 * unit_rows.sum(each => each.kept + each.lost))
  Model {
    unknowns,
    lanes,
    unit_rows: condensed(unit_rows),
    carton_rows: condensed(carton_rows),
    thrift,
  }
}

// The share of the units that a guess takes from a lane's cartons.
pub fn Model.taken_on(self, lane: Int, hazards: [F64]) -> F64 {
  loss_rate(hazard_of(@lanes[lane], hazards))
}

// What a guess that counts cartons comes to on each lane.
pub fn Model.by_lane(self, hazards: [F64]) -> List<Hazards> {
  @lanes.map(terms => Hazards {
    taking: hazard_of(terms, hazards),
    vanishing: hazard_of(terms, hazards[@unknowns.size..]),
  })
}

// With enough units, `thrift` would rule out explanations that fit just as well as the best. So a
// search for all that fit keeps only enough of it to hold the hazards finite.
pub fn Model.impartial(take self) -> Model { Model { ..self, thrift: least_thrift } }

// Where units go in clumps of this size, it takes that many to tell as much as one carton does.
pub fn Model.with_clumps_of(self, units: F64) -> Model { Model { ..self, carton_weight: units } }

fn split_by_visits(group: [Int], runs: [List<Int>]) -> List<List<Int>> {
  group.group_by(leg => runs.map(run => run.count(each => each == leg))).values()
}

pub fn Model.counts_cartons(self) -> Bool { not @carton_rows.is_empty() }

// How many hazards a guess has.
pub fn Model.size(self) -> Size {
  if @counts_cartons() { 2 * @unknowns.size } else { @unknowns.size }
}

// The positions of the unknowns that make up a group.
pub fn Model.unknowns_in(self, group: [Int]) -> List<Int> {
  List.filled_by(@unknowns.size, at => at).filter(at => group.has(@unknowns[at][0]))
}

// Where a guess has the hazards of these unknowns.
pub fn Model.positions_of(self, unknowns: [Int]) -> List<Int> {
  if @counts_cartons() { unknowns + unknowns.map(at => @unknowns.size + at) } else { unknowns }
}

// Each unknown's hazard of losing a unit in either way.
pub fn Model.totals(self, hazards: [F64]) -> List<F64> {
  List.filled_by(@unknowns.size, unknown => @positions_of([unknown]).sum(at => hazards[at]))
}

pub fn Model.misfit(self, hazards: [F64]) -> F64 {
  @unit_rows.sum(each => each.misfit(hazards))
    + @carton_weight * @carton_rows.sum(each => each.misfit(hazards))
    + @thrift * hazards.sum()
}

// The gradient of `misfit`.
pub fn Model.slope(self, hazards: [F64]) -> List<F64> {
  var slope = List.filled(@size(), @thrift)
  for each in @unit_rows { each.add_slope(edit slope, hazards, 1.0) }
  for each in @carton_rows { each.add_slope(edit slope, hazards, @carton_weight) }
  slope
}

// The second derivatives of `misfit`, times `weight`.
pub fn Model.curvature(self, hazards: [F64], weight: F64) -> Matrix {
  var curvature = Matrix(@size())
  for each in @unit_rows { each.add_curvature(edit curvature, hazards, weight) }
  for each in @carton_rows {
    each.add_curvature(edit curvature, hazards, weight * @carton_weight)
  }

  curvature
}
