// What each carton is taken as evidence of. A model is fitted to a reading of the evidence, and
// there may be two: the first takes the records at face value, and doubtful.stet makes the second.
import ./evidence { Evidence, Sample }

pub type Fate =
  // It's one carton that was kept, and whatever it's short of was taken unit by unit.
  | survived
  // It lost so much that this counts as that share of one lost carton, and not as units.
  | gutted
  // It's one lost carton, and until its last recount it shows who takes units.
  | vanished
  // It's one lost carton, and what a recount had found missing is part of that same loss.
  | vanished_short

pub data Carton { sample: read Sample, fate: Fate }

// Which vanished cartons count against a path.
pub type Vanishings =
  // Its own do, each of which may have been lost anywhere after its last recount.
  | as_recorded
  // This many do, whose records ended at each of its steps. They may be other paths' cartons.
  | shared_out(List<F64>)

// `cartons` has a list for each of the evidence's lanes. `shares` has the paths whose vanished
// cartons are shared out.
pub data Reading {
  evidence: read Evidence,
  cartons: List<List<Carton>>,
  shares: Map<List<Int>, List<F64>>,
}

pub fn Reading.first(evidence: Evidence) -> Reading {
  cartons = evidence.lanes.map(lane => lane.samples.map(sample => Carton {
    sample,
    fate: if sample.has_vanished() { :vanished } else { :survived },
  }))

  Reading { evidence, cartons, shares: Map() }
}

pub fn Reading.has_lost_cartons(self) -> Bool {
  @cartons.any(on_lane => on_lane.any(carton => carton.fate != :survived))
}

pub fn Reading.vanishings_on(self, path: [Int]) -> Vanishings {
  :shared_out(@shares.get(path) else return :as_recorded)
}
