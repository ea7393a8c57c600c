// Turns the cartons that took one path into rows: how many units were kept and lost, and how many
// cartons.
import ./emptying { Emptying }
import ./evidence { Sample }
import ./hazard { Hazards, Term }
import ./reading { Carton, Vanishings }
import ./row { Gate, Row }

// The cartons of one lane that were recounted during the same visits. `visits` has, for each of the
// lane's, the terms that make up its hazard of taking a unit.
pub data Batch { visits: [List<Term>], cartons: [Carton] }

// The only row that's needed if the reading has no lost cartons.
pub fn Batch.only_row(self) -> Row {
  var units = @blank_row()
  for carton in @cartons { add_to(edit units, carton.sample, carton.sample.lost, 1.0) }
  units
}

// The three rows below take these, one for each carton.
pub fn Batch.emptyings(self, near: Hazards) -> List<Emptying> {
  @cartons.map(carton => Emptying(carton.sample.entered, near))
}

// A carton that vanished says nothing here, unless it's so small that it may have been emptied unit
// by unit.
pub fn Batch.row_of_units(self, emptyings: [Emptying]) -> Row {
  var units = @blank_row()
  for i, carton in @cartons {
    match carton.fate {
      :survived => {
        add_to(edit units, carton.sample, carton.sample.lost, 1.0)
        units.kept -= emptyings[i].share
      }
      :vanished | :vanished_short => units.lost += emptyings[i].more_units
      :gutted => {}
    }
  }

  units
}

// The units in the cartons that vanished, as far as their last recount, if they had one.
pub fn Batch.row_of_units_until_gone(self, emptyings: [Emptying]) -> Row? {
  var units = Row { ..@blank_row(), is_open: true }
  for i, carton in @cartons {
    if carton.fate is :vanished and carton.sample.recounts.last() is some(last) {
      add_to(edit units, carton.sample, carton.sample.missing_at(last), 1.0)
      units.kept -= emptyings[i].share
    }
  }

  if units.kept > 0.0 { units } else { none }
}

// The hazards of losing a carton are `offset` further on in a guess than those of taking a unit.
pub fn Batch.row_of_cartons(
  self,
  emptyings: [Emptying],
  vanishings: Vanishings,
  offset: Int,
) -> Row {
  share = emptyings.sum(each => each.share) / F64(emptyings.size)
  visits = @visits.map(terms => terms_of_losing_a_carton(terms, offset, share))
  whole = Batch { visits, cartons: @cartons }
  var cartons = whole.blank_row()
  for carton in @cartons {
    sample = carton.sample
    match carton.fate {
      :survived => cartons.kept += 1.0
      :gutted => add_to(edit cartons, sample, sample.lost, 1.0 / F64(sample.entered))
      :vanished | :vanished_short => if vanishings is :as_recorded { cartons.lost += 1.0 }
    }
  }

  if vanishings is :shared_out(by_step) { whole.add_shared(edit cartons, by_step) }
  cartons
}

// A visit loses a carton by losing it whole, or by emptying it.
fn terms_of_losing_a_carton(taking: [Term], offset: Int, share: F64) -> List<Term> {
  vanishing = taking.map(term => Term { ..term, at: offset + term.at })
  if share > 0.0 {
    vanishing + taking.map(term => Term { ..term, times: share })
  } else {
    vanishing
  }
}

// Adds the cartons whose records ended at each step of the path. They were lost by the end of that
// step's visit. This goes backward, so that a new gate doesn't move those still to be used.
fn Batch.add_shared(self, edit cartons: Row, by_step: [F64]) {
  recounted = @cartons[0].sample.recounted_visits()
  var visit = @visits.size - 1, recounts = recounted.size
  for step, gone in reverse by_step {
    if gone > 0.0 and step < by_step.size - 1 {
      earlier = if recounts == 0 { 0.0 } else { cartons.gates[recounts - 1].lost }
      cartons.gates.insert(recounts, Gate {
        earliest: 0,
        latest: @terms_before(visit + 1),
        lost: earlier,
      })
    }

    cartons.lost += gone
    for edit gate in cartons.gates[recounts..] { gate.lost += gone }
    if recounts > 0 and recounted[recounts - 1] == visit { recounts -= 1 } else { visit -= 1 }
  }
}

fn Batch.terms_before(self, visit: Int) -> Int { @visits[..visit].sum(terms => terms.size) }

// A row with nothing in it yet, and a gate for each recount.
fn Batch.blank_row(self) -> Row {
  gates = @cartons[0].sample.recounts.map(recount => Gate {
    earliest: @terms_before(recount.visit),
    latest: @terms_before(recount.visit + 1),
  })

  Row { terms: @visits.flat_map(terms => terms), gates }
}

fn add_to(edit counts: Row, sample: Sample, lost: Int, per_unit: F64) {
  counts.kept += F64(sample.entered - lost) * per_unit
  counts.lost += F64(lost) * per_unit
  for i, recount in sample.recounts {
    counts.gates[i].lost += F64(sample.missing_at(recount)) * per_unit
  }
}
