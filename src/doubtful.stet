// A second reading of the same evidence, for the cartons that the first makes too much of. The
// counts can't say which reading is right, so a range has to cover both.
import ./evidence { Lane, Sample }
import ./fit
import ./reading { Carton, Reading }
import ./scatter

// Returns none if no carton is in doubt.
pub fn second_reading(first: Reading) -> Reading? {
  var second = copy first
  mark_vanished_short(edit second)

  // One gutted carton can hide a smaller one.
  while mark_gutted(edit second) {}
  second.shares = shared_out(first.evidence.lanes)
  if second.shares.is_empty() and second.cartons == first.cartons { none } else { second }
}

// What was taken from a carton before it vanished mustn't be needed to convict a leg.
fn mark_vanished_short(edit reading: Reading) {
  for edit on_lane in reading.cartons {
    for edit carton in on_lane {
      sample = carton.sample
      if carton.fate is :vanished and sample.recounts.any(each => sample.missing_at(each) > 0) {
        carton.fate = :vanished_short
      }
    }
  }
}

data Traffic { all: Int = 0, vanished: Int = 0 }

// A carton that's gone gets no more scans, so it may have been on any path that starts like its
// own. This shares such cartons among those paths, by how many others took each. They still can't
// have been lost after their records ended, so each path gets how many ended at each of its steps.
fn shared_out(lanes: [Lane]) -> Map<List<Int>, List<F64>> {
  on_path = by_last_loss(lanes)

  // For each of those paths, how many cartons took the same steps and went on to a longer one.
  var went_on = Map<List<Int>, Int>()
  for path, cartons in on_path {
    for steps in 1..path.size {
      if on_path.has(path[..steps]) { went_on.get_or_insert(path[..steps], 0) += cartons.all }
    }
  }

  var shares = Map<List<Int>, List<F64>>()
  if went_on.is_empty() { return shares }
  for path, own in on_path {
    var gone = List.filled(path.size, 0.0), cartons = F64(own.all - own.vanished)
    if not went_on.has(path) {
      (gone[path.size - 1], cartons) = (F64(own.vanished), F64(own.all))
    }

    for steps in reverse 1..=path.size {
      further = went_on.get(path[..steps]) else continue
      ended = on_path.get(path[..steps]) else panic("a carton vanished there")
      gone[steps - 1] = cartons * F64(ended.vanished) / F64(further + ended.all - ended.vanished)
      cartons += gone[steps - 1]
    }

    shares[path] = gone
  }

  shares
}

// The paths on which cartons vanished. Each also has the cartons that went on from it to where none
// did, since their share would be lost on just the same legs.
fn by_last_loss(lanes: [Lane]) -> Map<List<Int>, Traffic> {
  var on_path = Map<List<Int>, Traffic>()
  for lane in lanes {
    for sample in lane.samples {
      if sample.has_vanished() {
        on_path.get_or_insert(lane.path_of(sample), Traffic {}).vanished += 1
      }
    }
  }

  for lane in lanes {
    for sample in lane.samples {
      path = lane.path_of(sample)
      for steps in reverse 1..=path.size {
        edit cartons = on_path.get(path[..steps]) else continue
        cartons.all += 1
        break
      }
    }
  }

  on_path
}

// Marks the cartons that lost far more than the others' scatter explains, and returns whether it
// found any new ones.
fn mark_gutted(edit reading: Reading) -> Bool {
  (fitted, best) = fit.of(reading)
  clump = scatter.by_unknown(reading, fitted, best).min() else return false

  // Chance would take one of this many cartons so far in under 1 history in 20.
  limit = 3.0 + F64(reading.cartons.sum(on_lane => on_lane.size)).ln()
  var any_found = false
  for i, edit on_lane in reading.cartons {
    // A large carton can pull the fit all the way to itself, but not the average carton.
    usual = min(fitted.taken_on(i, best), average_share_taken(on_lane))
    for edit carton in on_lane {
      if carton.fate is not :survived or carton.sample.share_lost() <= usual { continue }

      // Half of a carton is no handful, even if that's the only scatter there is.
      scale = if carton.sample.share_lost() >= 0.5 { 1.0 } else { clump }
      if surprise(carton.sample, usual) > limit * scale {
        carton.fate = :gutted
        any_found = true
      }
    }
  }

  any_found
}

fn average_share_taken(cartons: [Carton]) -> F64 {
  survivors = cartons.filter(carton => carton.fate is :survived)
  if survivors.is_empty() { return 0.0 }
  survivors.sum(carton => carton.sample.share_lost()) / F64(survivors.size)
}

// How much less likely the carton's loss is at this rate than at its own, as a logarithm.
fn surprise(sample: Sample, rate: F64) -> F64 {
  (share, kept) = (sample.share_lost(), F64(sample.entered - sample.lost))
  F64(sample.lost) * (share / rate).ln() + kept * ((1.0 - share) / (1.0 - rate)).ln()
}
