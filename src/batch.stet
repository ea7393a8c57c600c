// Turns a lane's cartons into rows: how many units were kept and lost, and how many cartons.
import ./evidence { Sample }
import ./hazard { Hazards, Term, loss_rate }
import ./row { Gate, Row }

// For each of a lane's visits, the terms that make up its hazard.
pub type Route = List<List<Term>>

pub data Rows { of_units: List<Row> = [], of_cartons: List<Row> = [] }

// Here and below, the samples have to have been recounted during the same visits.
pub fn Rows.add_units(edit self, route: Route, samples: [Sample]) {
  var units = blank_row(route, samples[0])
  for sample in samples { add_to(edit units, sample, sample.lost, 1.0) }
  @of_units.push(units)
}

// The hazards of losing a carton are `offset` further on in a guess than those of taking a unit.
// `gone_by` is the evidence's for the samples' path, or is empty.
//
// A carton that vanished is one lost carton, and says nothing about who takes units, unless it's so
// small that they may have emptied it. The exact misfit for that isn't convex. These rows are, and
// have the same slope at `near`.
pub fn Rows.add_both(
  edit self,
  route: Route,
  samples: [Sample],
  gone_by: [F64],
  offset: Int,
  near: Hazards,
) {
  emptyings = samples.map(sample => Emptying(sample.entered, near))
  share = emptyings.sum(each => each.share) / F64(samples.size)
  both_ways = route.map(terms => {
    vanishing = terms.map(term => Term { ..term, at: offset + term.at })
    if share > 0.0 {
      vanishing + terms.map(term => Term { ..term, times: share })
    } else {
      vanishing
    }
  })

  var units = blank_row(route, samples[0]), cartons = blank_row(both_ways, samples[0])
  var until_gone = Row { ..units, is_open: true }
  for i, sample in samples {
    if sample.has_vanished() {
      if gone_by.is_empty() { cartons.lost += 1.0 }
      units.lost += emptyings[i].more_units
      if not sample.is_gutted and sample.recounts.last() is some(last) {
        add_to(edit until_gone, sample, last.missing, 1.0)
        until_gone.kept -= emptyings[i].share
      }
    } else if sample.is_gutted {
      add_to(edit cartons, sample, sample.lost, 1.0 / F64(sample.entered))
    } else {
      cartons.kept += 1.0
      add_to(edit units, sample, sample.lost, 1.0)
      units.kept -= emptyings[i].share
    }
  }

  if not gone_by.is_empty() { add_gone(edit cartons, both_ways, samples[0], gone_by) }
  @of_units.push(units)
  @of_cartons.push(cartons)
  if until_gone.kept > 0.0 { @of_units.push(until_gone) }
}

// Adds the cartons whose records ended at each step of this sample's path. They were lost by the
// end of that step's visit. This goes backward, so that a new gate doesn't move those still to be
// used.
fn add_gone(edit cartons: Row, route: Route, like: Sample, gone_by: [F64]) {
  var visit = route.size - 1, recounts = like.recounts.size
  for step, gone in reverse gone_by {
    if gone > 0.0 and step < gone_by.size - 1 {
      earlier = if recounts == 0 { 0.0 } else { cartons.gates[recounts - 1].lost }
      cartons.gates.insert(recounts, Gate {
        earliest: 0,
        latest: terms_before(route, visit + 1),
        lost: earlier,
      })
    }

    cartons.lost += gone
    for edit gate in cartons.gates[recounts..] { gate.lost += gone }
    if recounts > 0 and like.recounts[recounts - 1].visit == visit {
      recounts -= 1
    } else {
      visit -= 1
    }
  }
}

fn terms_before(route: Route, visit: Int) -> Int { route[..visit].sum(terms => terms.size) }

// A row with nothing in it yet, and a gate for each of this sample's recounts.
fn blank_row(route: Route, like: Sample) -> Row {
  gates = like.recounts.map(recount => Gate {
    earliest: terms_before(route, recount.visit),
    latest: terms_before(route, recount.visit + 1),
  })

  Row { terms: route.flat_map(terms => terms), gates }
}

fn add_to(edit counts: Row, sample: Sample, lost: Int, per_unit: F64) {
  counts.kept += F64(sample.entered - lost) * per_unit
  counts.lost += F64(lost) * per_unit
  for i, recount in sample.recounts { counts.gates[i].lost += F64(recount.missing) * per_unit }
}

// A carton's hazard of being emptied unit by unit is this `share` of one unit's. If it's found
// empty, it stands for `more_units` that were taken, besides what it counts for as a carton.
data Emptying { share: F64 = 0.0, more_units: F64 = 0.0 }

fn Emptying.new(size: Int, near: Hazards) -> Emptying {
  if size == 1 { return Emptying { share: 1.0 } }

  // Past this, a rate would round to 1.
  taking = min(near.taking, 20.0)
  chance = loss_rate(taking).pow(F64(size))
  if chance < 1e-9 { return Emptying {} }

  hazard = -(1.0 - chance).ln()
  share = hazard / taking
  was_emptied = chance / (chance + near.vanishing.expm1())
  Emptying {
    share,
    more_units: was_emptied * (F64(size) - share * taking.expm1() / hazard.expm1()),
  }
}
